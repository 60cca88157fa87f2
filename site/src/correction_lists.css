h2 { margin-bottom: 0.75rem; break-after: avoid }
ol { display: grid; grid-template-columns: minmax(0, 1fr); gap: 1rem; list-style: none; margin: 0; padding: 0 }
li { margin: 0; padding-inline-start: 1rem; border-inline-start: 2px solid var(--border); overflow-wrap: anywhere; break-inside: avoid }
p { margin: 0 }
.date { font-size: 0.85rem }
.what { font-weight: 600 }
