.band-rows { display: grid; gap: 0.5rem; font-variant-numeric: tabular-nums }
.band-row {
  display: grid;
  grid-template-columns: 1.5rem 6rem minmax(0, 3fr) minmax(0, 2fr) 4.75rem;
  gap: 0.25rem 0.6rem;
  align-items: baseline;
}
.buttons { display: flex; align-self: start }
.out-of-order { grid-column: 2 / -1 }

@media (width < 48rem) {
  .band-row { grid-template-columns: 1.5rem minmax(0, 8fr) minmax(0, 7fr) 4rem; column-gap: 0.4rem }
  .buttons button { width: 2rem; min-width: 0 }
  .wide-only { display: none }
}
