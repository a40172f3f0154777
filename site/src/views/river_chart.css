.river { width: 100%; max-width: 36rem; margin-inline: auto; font-size: 12px; user-select: none; touch-action: none }

.water { fill: var(--water); opacity: 0.2 }

.curve { fill: none; stroke: var(--water); stroke-width: 3; stroke-linejoin: round }

.rule { stroke: var(--border) }

.now { stroke: var(--muted-foreground); stroke-dasharray: 2 3 }

.tick { fill: var(--muted-foreground) }

.danger-line { stroke: var(--alarm); stroke-dasharray: 5 4 }

.danger-label { fill: var(--alarm); font-size: 11px }

.place { fill: var(--place); font-weight: 700 }

.place polyline { fill: none; stroke: var(--place); stroke-width: 1.5 }

.handle { cursor: ns-resize }

.reach { fill: transparent }

.knob { fill: var(--card); stroke: var(--water); stroke-width: 3.5 }

.handle:hover .knob { fill: var(--water) }

.hint { color: var(--muted-foreground); font-size: 0.8rem; text-align: center }
