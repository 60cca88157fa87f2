.bands { list-style: none; margin: 0; padding: 0; font-variant-numeric: tabular-nums }
.bands li { display: flex; align-items: center; gap: 0.6rem; margin: 0; padding-block: 0.45rem }
.bands li + li { border-top: 1px solid var(--border) }
.bands strong { margin-inline-start: auto }

.band-number {
  display: inline-grid;
  flex: none;
  place-items: center;
  width: 1.5rem;
  height: 1.5rem;
  border-radius: 50%;
  background: var(--tint);
  color: var(--primary-text);
  font-size: 0.78rem;
  font-weight: 600;
  vertical-align: middle;
}

.band-bar {
  display: grid;
  grid-auto-columns: minmax(0, 1fr);
  grid-auto-flow: column;
  gap: 3px;
  color: var(--muted-foreground);
  font-size: 0.75rem;
  font-variant-numeric: tabular-nums;
  print-color-adjust: exact;
}
.band { display: flex; flex-direction: column; gap: 0.15rem; text-align: center }
.track { height: 0.8rem; overflow: hidden; border-radius: 3px; background: var(--tint) }
.fill { height: 100%; background: var(--primary-text) }
.limit { translate: 50% }
.intended .rate { color: var(--foreground); font-weight: 700 }
.intended .track { background: color-mix(in oklab, var(--kowhai) 30%, var(--background)) }
.intended .fill { background: var(--kowhai) }

@media (width < 38rem) {
  .band { font-size: 0.65rem }
  .crowded .limit, .crowded .band:not(.intended) .rate { visibility: hidden; overflow: hidden }
}

@media print {
  .band-bar, .bands li { break-inside: avoid }

  /* The longest limit is about six ems wide, and mustn't run into the next. */
  .band { container-type: inline-size }
  .limit { font-size: min(1em, 15cqi) }
}
