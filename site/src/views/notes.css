small { color: var(--muted-foreground) }

.recall { color: var(--alarm); font-weight: 700 }
