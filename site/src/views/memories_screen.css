.floods { display: grid; grid-template-columns: repeat(6, minmax(0, 1fr)); gap: 0.4rem }

.floods button { display: grid; justify-items: center; gap: 0; height: auto; padding: 0.45rem 0.25rem }

.floods strong { font-size: 1.2rem }

.floods small { color: inherit; font-size: 0.75rem }

.floods [aria-pressed=true] { color: var(--primary-foreground); background: var(--primary) }

.peak { font-weight: 600 }

.questions { display: grid; grid-template-columns: repeat(4, minmax(0, 1fr)); gap: 0.75rem }

.question { display: flex; flex-direction: column; gap: 0.5rem; min-width: 0; margin: 0; padding: 0; border: 0 }

legend { margin-bottom: 0.3rem; padding: 0; color: var(--place); font-size: 1.1rem; font-weight: 700 }

.wader { width: 100%; height: 9rem; border-radius: 0.6rem; background: #f6efdf }

.wader.unsure { opacity: 0.35 }

.water { fill: #3a9cbf; opacity: 0.4; transition: translate 0.35s }

.earth { fill: #7d5b3e }

.marks { display: grid; gap: 0.1rem }

.marks label { display: flex; align-items: center; gap: 0.5rem; padding: 0.3rem 0.5rem; border-radius: 0.5rem; font-weight: 400 }

.marks label:has(:checked) { background: color-mix(in srgb, var(--place) 16%, transparent); font-weight: 700 }

@media (max-width: 40rem) {
  .floods { grid-template-columns: repeat(3, minmax(0, 1fr)) }
  .questions { grid-template-columns: repeat(2, minmax(0, 1fr)) }
}
