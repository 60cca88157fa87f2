p { margin: 0 }
.incomes { font: 700 1.35rem var(--font-heading) }

fieldset { display: flex; flex-flow: row wrap; align-items: center; gap: 0.5rem; padding: 0; border: 0 }
fieldset :global(.field-error) { flex-basis: 100%; color: var(--destructive) }
.input { flex: none; width: 8rem }
