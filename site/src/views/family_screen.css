.chore { display: flex; flex: 1; align-items: center; gap: 0.75rem; min-width: 0 }

.chore > div { display: grid; flex: 1; line-height: 1.35; overflow-wrap: anywhere }

.chore small { color: var(--muted-foreground) }

.along-tick, .dark-tick { justify-self: start; padding-block: 0.2rem; font-size: 0.875rem; font-weight: 400 }

.helpers { display: flex; flex-wrap: wrap; gap: 0.4rem; margin: 0; padding: 0; list-style: none }

.helpers li {
  display: flex;
  align-items: center;
  margin: 0;
  padding: 0.15rem 0.3rem 0.15rem 0.9rem;
  border-radius: 2rem;
  background: color-mix(in srgb, var(--water) 15%, transparent);
  font-weight: 600;
}

.new-helper { display: grid; grid-template-columns: minmax(0, 1fr) auto; align-items: center; gap: 0.5rem }
