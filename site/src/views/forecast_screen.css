.places {
  display: grid;
  grid-template-columns: repeat(4, minmax(0, 1fr));
  gap: 0.75rem;
  margin: 0;
  padding: 0;
  list-style: none;
}

.places li {
  display: grid;
  align-content: start;
  margin: 0;
  padding-top: 0.4rem;
  border-top: 4px solid var(--place);
  line-height: 1.35;
}

h3 { margin: 0 0 0.15rem; color: var(--place); font-size: 1.1rem }

.places :is(span, small) { color: var(--muted-foreground); font-size: 0.8rem }

@media (max-width: 40rem) {
  .places { grid-template-columns: repeat(2, minmax(0, 1fr)) }
}
