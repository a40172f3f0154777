.example {
  display: flex;
  flex-wrap: wrap;
  align-items: center;
  gap: 0.4rem 1rem;
  min-height: 2.9rem;
  padding: 0.45rem 0.6rem 0.45rem 1rem;
  border-radius: 0.75rem;
  background: color-mix(in srgb, var(--water) 15%, transparent);
  font-size: 0.925rem;
}

.trial { background: color-mix(in srgb, var(--path) 22%, transparent); font-weight: 600 }

p, .words { flex: 1 1 18rem; margin: 0 }

.example button { color: var(--primary-foreground); background: var(--primary) }

.made-up {
  float: right;
  padding: 0.1rem 0.6rem;
  border-radius: 1rem;
  background: color-mix(in srgb, var(--path) 22%, transparent);
  font: 600 0.875rem/1.5 system-ui, sans-serif;
}
