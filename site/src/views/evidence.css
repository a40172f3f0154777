h3 { color: var(--place); font-size: 1rem }

.evidence p { font-size: 0.875rem }

.doubt { color: var(--alarm); font-weight: 600 }

.track { position: relative; margin: 0.2rem 0 0 2.5rem; font-size: 0.7rem; color: var(--muted-foreground) }

.memory { position: relative; height: 0.9rem; line-height: 0.9rem }

.memory span { position: absolute; left: -2.5rem }

.memory i { position: absolute; top: 0.25rem; height: 0.4rem; border-radius: 0.2rem; background: var(--place); opacity: 0.65 }

.memory i.open { background: linear-gradient(to right, var(--place), transparent) }

.range {
  position: absolute;
  inset-block: 0;
  border-left: 2px solid var(--foreground);
  background: color-mix(in srgb, var(--place) 20%, transparent);
  transition: left 0.35s, right 0.35s;
}

.axis { height: 1.2rem; border-top: 1px solid var(--border) }

.axis span { position: absolute; translate: -50% 0; white-space: nowrap }
