.scene { --sky: #d3e9ec; --sun: #fbd77a; --label: #1d3b44; display: block; width: 100% }

.night { --sky: #1b2c47; --sun: #e9edf2; --label: #fff; --lamp: #ffd873 }

.sky { fill: var(--sky); transition: fill 0.5s }

.sun { fill: var(--sun); transition: fill 0.5s }

.cloud { fill: #fff; opacity: 0.8; transition: opacity 0.5s }

.night .cloud { opacity: 0.12 }

.land { transition: filter 0.5s }

.night .land { filter: brightness(0.82) }

.far-bank { fill: #6fa98a; opacity: 0.35 }

.waves { fill: #3a9cbf; fill-opacity: 0.52; stroke: #e8f7fb; stroke-width: 2 }

.earth { fill: #7d5b3e }

.terrace line { stroke: color-mix(in srgb, var(--place) 75%, #fff); stroke-width: 7; stroke-linecap: round }

.unknown { fill: var(--place); font-size: 64px; font-weight: 700; text-anchor: middle }

.record { stroke: var(--label); stroke-width: 2 }

.year { fill: var(--label); font-size: 15px; font-weight: 600 }

@media (prefers-reduced-motion: no-preference) {
  .waves { animation: flow 2.5s linear infinite }
}

@keyframes flow {
  to { transform: translateX(40px) }
}
