@import "stet/look";

@palette { color: #0e6a7d; gray: warm }

:root {
  --radius: 0.6rem;
  --font-size: 1rem;
  --font-heading: "Iowan Old Style", Charter, Georgia, "Liberation Serif", "Noto Serif Bengali", serif;
  --paper: light-dark(#f7f2e7, #15191a);
  --water: light-dark(#2a86a6, #58b0cf);
  --alarm: light-dark(#b3261e, #ff958c);

  /* Each place has one color, in every drawing. */
  --field: light-dark(#4c7d22, #9bcb68);
  --path: light-dark(#a86400, #f0b04e);
  --yard: light-dark(#b3452c, #f2917a);
  --floor: light-dark(#70499e, #c0a2ea);
}

.at-field { --place: var(--field) }
.at-path { --place: var(--path) }
.at-yard { --place: var(--yard) }
.at-floor { --place: var(--floor) }

html, body { background: var(--paper) }

.page { max-width: 78rem; margin-inline: auto; padding: 0 clamp(0.75rem, 3vw, 2rem) 2rem }

.page > main { display: grid; grid-template-columns: minmax(0, 1fr); gap: 0.9rem; padding: 0 }

.masthead { display: flex; flex-wrap: wrap; align-items: center; gap: 0.5rem 1rem; padding-block: 0.9rem }

.masthead h1 {
  display: flex;
  align-items: center;
  gap: 0.5rem;
  margin: 0 auto 0 0;
  color: var(--primary-text);
  font-size: clamp(1.2rem, 3vw, 1.6rem);
}

.masthead a { display: flex; align-items: center; gap: 0.3rem }

.order {
  display: flex;
  align-items: center;
  gap: 0.6rem;
  padding: 0.45rem 0.9rem;
  border: 1.5px solid var(--alarm);
  border-radius: 2rem;
  color: var(--alarm);
  font-weight: 600;
}

.order input:checked { background-color: var(--alarm) }

[role=tablist] { gap: 0; margin: 0; padding: 0 }

[role=tab] { padding-inline: 1rem; font-size: 1.05rem }

[role=tabpanel] { margin: 0; padding: 0 }

@media (max-width: 40rem) {
  [role=tab] { flex: 1; flex-direction: column; gap: 0.1rem; height: auto; padding: 0.4rem 0; font-size: 0.9rem }
}

/* A screen is a wide panel beside a narrower one. */
.sides { display: grid; grid-template-columns: minmax(0, 8fr) minmax(0, 5fr); align-items: start; gap: 0.9rem }

.asides { display: grid; gap: 0.9rem }

.panel {
  display: grid;
  grid-template-columns: minmax(0, 1fr);
  gap: 0.75rem;
  padding: clamp(0.75rem, 2vw, 1.25rem);
  border: 1px solid var(--border);
  border-radius: 1rem;
  background: var(--card);
}

.panel :is(h2, h3, p) { margin: 0 }

.panel h2 { font-size: 1.35rem }

h2 { font-family: var(--font-heading) }

@media (max-width: 60rem) {
  .sides { grid-template-columns: minmax(0, 1fr) }
}

.kind-person { --kind: #b23a62 }
.kind-animals { --kind: #8a5a2b }
.kind-seed { --kind: #5c7a17 }
.kind-papers { --kind: #3d5fa8 }
.kind-tools { --kind: #0e6a7d }
.kind-goods { --kind: #6b6472 }

.kind {
  display: inline-grid;
  flex: none;
  place-items: center;
  width: 2.3rem;
  height: 2.3rem;
  border-radius: 50%;
  color: #fff;
  background: var(--kind);
  print-color-adjust: exact;
}

.step-note { color: light-dark(#8a5200, #f0b04e); font-size: 0.875rem; font-weight: 600 }

.small-print { margin-top: 1.5rem; color: var(--muted-foreground); font-size: 0.875rem }

@media screen {
  .print-only { display: none }
}

@media print {
  html, body { background: none }
  .order, .screen-only, [role=tablist], button { display: none !important }
}
