.limbs { fill: none; stroke: #96603a; stroke-width: 8; stroke-linecap: round }

.skin { fill: #96603a }

.window { fill: var(--lamp, #4a3524) }
