.banner {
  display: flex;
  flex-wrap: wrap;
  align-items: center;
  gap: 0.5rem 1.25rem;
  /* The chart below would jump during a drag if the banner shrank with its words. */
  min-height: 9.75rem;
  padding: 0.75rem 1.5rem;
  border-radius: 1rem;
  color: var(--ink);
  background: var(--fill);
}

.urgent { --fill: #b3261e; --ink: #fff }
.soon { --fill: #f7c552; --ink: #2e2003 }
.calm { --fill: #1f6b48; --ink: #fff }
.unsure { --fill: #42525c; --ink: #fff }

[role=status] { flex: 1 1 16rem }

h2 { margin: 0; color: inherit; font-size: clamp(1.6rem, 4vw, 2.4rem); line-height: 1.2 }

p { margin: 0.25rem 0 0 }

.caution { font-weight: 700 }

.real { font-size: 1.25rem; font-weight: 700 }

/* It has to stand out on a banner of any color, even the green one that says to stay. */
.overtaken {
  margin-block: 0.5rem;
  padding: 0.4rem 0.75rem;
  border: 2px solid;
  border-radius: 0.5rem;
  color: #8c1d18;
  background: #fff;
}

.notes { display: flex; flex-wrap: wrap; align-items: center; column-gap: 0.4rem }

.notes button { margin-block: 0.15rem }

.sign {
  display: grid;
  place-items: center;
  width: 3.75rem;
  height: 3.75rem;
  border-radius: 50%;
  color: var(--fill);
  background: var(--ink);
}

.sign :global(svg) { width: 2rem; height: 2rem }

.countdown {
  padding: 0.35rem 0.9rem;
  border: 2px solid;
  border-radius: 2rem;
  font-weight: 700;
  white-space: nowrap;
}

@media (max-width: 40rem) {
  .banner { padding: 1rem; font-size: 0.925rem }
  .countdown { padding-block: 0.15rem }
  .sign { display: none }
}

@media print {
  .banner { --fill: #fff; --ink: #000; border: 2px solid }
}
