.timeline { margin-bottom: 0.9rem; print-color-adjust: exact }

.chart {
  --names: 5.5rem;
  --line: 1.25rem;
  --top: calc(var(--limits) * var(--line));
  position: relative;
  display: grid;
  grid-template-columns: var(--names) minmax(0, 1fr);
  margin-right: 1.25rem;
  padding-block: var(--top) 2rem;
}

.name { overflow: hidden; font-weight: 600; line-height: 2rem; text-overflow: ellipsis; white-space: nowrap }

.backdrop { position: absolute; inset: var(--top) 0 2rem var(--names) }

.backdrop > div { position: absolute; inset-block: 0 }

.backdrop span { position: absolute; font-size: 0.75rem; white-space: nowrap }

.night { background: light-dark(#1b2c4714, #0005) }

.hour { border-left: 1px solid var(--border) }

.hour span { top: 100%; translate: -50% 0; color: var(--muted-foreground); line-height: 1.3; text-align: center }

.backdrop > .limit { top: calc(var(--row) * var(--line) * -1); left: var(--at); border-left: 2px dashed var(--place) }

/* A label slides along by as much as its line does, so it never leaves the chart. */
.limit span {
  bottom: 100%;
  z-index: 1;
  display: flex;
  align-items: center;
  gap: 0.2rem;
  translate: calc(var(--at) * -1) 0;
  color: var(--place);
  background: var(--card);
  font-weight: 700;
  line-height: var(--line);
}

.backdrop > .leave { --place: var(--foreground); border-left-style: solid }

.backdrop > .beyond { border-left: 0 }

.leave span { padding: 0 0.4rem; border-radius: 0.3rem; color: #2e2003; background: #f7c552 }

.lane { display: grid; grid-template-columns: minmax(0, 1fr); grid-auto-rows: 2rem; gap: 0.1rem }

.name, .lane { padding-block: 0.3rem; border-bottom: 1px solid var(--border) }

.bar {
  position: relative;
  grid-area: var(--narrow-row) / 1;
  display: flex;
  align-items: center;
  justify-content: center;
  min-width: 5px;
  border-right: 2px solid var(--card);
  border-radius: 0.45rem;
  color: #fff;
  background-color: var(--kind);
  container-type: inline-size;
}

.bar :global(.kind) { width: 1.5rem; height: 1.5rem; background: none }

.under-way { background-image: repeating-linear-gradient(-45deg, #0003 0 6px, transparent 6px 12px) }

.label { max-height: 2.2em; overflow: hidden; font-size: 0.72rem; line-height: 1.1 }

.legend { display: flex; flex-wrap: wrap; gap: 0.2rem 1rem; margin: 0; padding: 0; font-size: 0.8rem; list-style: none }

.legend li { display: flex; align-items: center; gap: 0.35rem; margin: 0; overflow-wrap: anywhere }

@container (max-width: 9.5rem) {
  .label { display: none }
}

@container (max-width: 3rem) {
  .bar :global(.kind) { display: none }
}

@container (max-width: 1.2rem) {
  .bar :global(.step-number) { position: absolute; left: 100% }
}

@media (min-width: 60rem) {
  .bar { grid-row: var(--wide-row) }
}

@media (max-width: 40rem) {
  .chart { --names: 3.75rem }
  .name { font-size: 0.85rem }
  .hour span { font-size: 0.68rem }
  .hour:nth-child(even) span { display: none }
}
