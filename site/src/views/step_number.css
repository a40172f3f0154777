.step-number {
  flex: none;
  width: 1.2rem;
  border: 1.5px solid var(--kind);
  border-radius: 0.3rem;
  color: var(--foreground);
  background: var(--card);
  font-size: 0.75rem;
  font-weight: 700;
  line-height: 1.1rem;
  text-align: center;
}
