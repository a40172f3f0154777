.step { display: flex; flex-wrap: wrap; align-items: center; gap: 0.3rem 0.75rem; margin: 0; padding-block: 0.55rem }

.step + .step { border-top: 1px solid var(--border) }

.details { display: grid; flex: 1 1 11rem; line-height: 1.35; overflow-wrap: anywhere }

.buttons { display: flex; flex-wrap: wrap; justify-content: end; gap: 0.35rem; margin-left: auto }
