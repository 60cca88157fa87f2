.example {
  display: grid;
  grid-template-columns: minmax(0, 1fr);
  gap: 1.1rem;
  padding: clamp(1rem, 3vw, 1.75rem);
  break-inside: avoid;
  scroll-margin-top: 5rem;
}
h2 { margin-block: 0.15rem; font-family: var(--font-heading); font-size: 1.5rem }
p { margin: 0 }
h2, .story, .lesson { overflow-wrap: anywhere }
.kicker { color: var(--primary-text); font-size: 0.85rem; font-weight: 600 }
.story, .lesson { font: 1.08rem/1.55 var(--font-heading); white-space: pre-line }
.lesson { padding-inline-start: 1rem; border-inline-start: 3px solid var(--kowhai) }

.working { overflow-x: auto }
table { width: 100%; font-variant-numeric: tabular-nums; white-space: nowrap }
th, td { padding: 0.4rem 0 0.4rem 0.5rem; vertical-align: middle }
th:first-child { padding-inline-start: 0 }
.part { margin-inline-start: 0.6rem; color: var(--muted-foreground); vertical-align: middle }
tbody th { font-weight: 400 }
tfoot th, tfoot td {
  border-top: 2px solid var(--foreground);
  border-bottom: 0;
  color: var(--foreground);
  font-size: 1em;
  font-weight: 700;
}
.comparison { margin-top: 0.5rem }

@media print {
  .arithmetic, tr, .comparison { break-inside: avoid }
  .working { overflow-x: visible }

  /* A browser would repeat a table's footer on each sheet, under just some of the bands. */
  tfoot { display: table-row-group }
  tfoot, .comparison { break-before: avoid }
}

@media (width < 34rem) {
  .part { display: none }
}
