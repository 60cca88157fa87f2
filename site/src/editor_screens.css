.editor { display: grid; grid-template-columns: minmax(0, 1fr); gap: 2.5rem; align-items: start }
.pair { display: grid; grid-template-columns: 1fr 1fr; gap: 0.75rem; align-items: end }
.span { align-items: start }

@media (width >= 60rem) {
  .editor { grid-template-columns: 26rem minmax(0, 1fr) }
}
