ul, ol { margin: 0; padding: 0; list-style: none }

.errands { padding-inline: 0.75rem; border-radius: 0.6rem; background: color-mix(in srgb, var(--water) 13%, transparent) }

.alert { margin: 0 }

.left-out { border-color: var(--alarm) }

.left-out h2 { color: var(--alarm) }

.departure {
  display: flex;
  align-items: center;
  gap: 0.75rem;
  padding: 0.7rem 0.9rem;
  border-radius: 0.6rem;
  color: #2e2003;
  background: #f7c552;
  font-weight: 700;
}
