.bands { list-style: none; margin: 0; padding: 0; font-variant-numeric: tabular-nums }
.bands li { display: flex; align-items: center; gap: 0.6rem; margin: 0; padding-block: 0.45rem }
.bands li + li { border-top: 1px solid var(--border) }
.bands strong { margin-inline-start: auto }

.band-number {
  display: inline-grid;
  flex: none;
  place-items: center;
  width: 1.5rem;
  height: 1.5rem;
  border-radius: 50%;
  background: var(--tint);
  color: var(--primary-text);
  font-size: 0.78rem;
  font-weight: 600;
}
