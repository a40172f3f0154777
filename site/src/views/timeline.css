.timeline { margin-bottom: 0.9rem; print-color-adjust: exact }

.scroller { overflow-x: auto }

.chart {
  --names: 5.5rem;
  position: relative;
  display: grid;
  grid-template-columns: var(--names) 1fr;
  align-items: center;
  row-gap: 0.35rem;
  min-width: 44rem;
  margin-right: 2rem;
  padding-block: 1.8rem 1.7rem;
}

.name { overflow: hidden; font-weight: 600; text-overflow: ellipsis; white-space: nowrap }

.backdrop { position: absolute; inset: 1.4rem 0 1.3rem var(--names) }

.backdrop > div { position: absolute; inset-block: 0 }

.backdrop span { position: absolute; translate: -50% 0; font-size: 0.75rem; white-space: nowrap }

.night { background: light-dark(#1b2c4714, #0005) }

.hour { border-left: 1px solid var(--border) }

.hour span { top: 100%; color: var(--muted-foreground) }

.limit { border-left: 2px dashed var(--place) }

.limit span { bottom: 100%; display: flex; align-items: center; gap: 0.2rem; color: var(--place); font-weight: 700 }

/* The departure is just before the way out is cut, so its label keeps to the left. */
.leave { --place: var(--foreground); border-left-style: solid }

.leave span { translate: -100% 0; padding: 0 0.4rem; border-radius: 0.3rem; color: #2e2003; background: #f7c552 }

.lane { position: relative; height: 2.3rem }

.bar {
  position: absolute;
  inset-block: 0;
  display: flex;
  align-items: center;
  justify-content: center;
  overflow: hidden;
  border-right: 2px solid var(--card);
  border-radius: 0.45rem;
  color: #fff;
  background-color: var(--kind);
  container-type: inline-size;
}

.bar :global(.kind) { width: 1.5rem; background: none }

.under-way { background-image: repeating-linear-gradient(-45deg, #0003 0 6px, transparent 6px 12px) }

.label { max-height: 2.2em; overflow: hidden; font-size: 0.72rem; line-height: 1.1 }

@container (max-width: 8.5rem) {
  .label { display: none }
}
