.levels { display: grid; grid-template-columns: repeat(4, minmax(0, 1fr)); align-items: end; gap: 0.5rem }

.levels label { color: var(--muted-foreground); font-size: 0.8rem }

.levels input { width: 100%; color: var(--foreground); font-size: 1.1rem; font-weight: 600 }

.examples { display: flex; flex-wrap: wrap; gap: 0.35rem }

.examples span { flex-basis: 100%; font-size: 0.875rem }

.examples [aria-pressed=true] { color: var(--background); background: var(--foreground) }
