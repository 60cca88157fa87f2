h2 { margin-bottom: 0.75rem; break-after: avoid }
ol { display: grid; grid-template-columns: minmax(0, 1fr); gap: 1rem; list-style: none; margin: 0; padding: 0 }
li { margin: 0; padding-inline-start: 1rem; border-inline-start: 2px solid var(--border); overflow-wrap: anywhere; break-inside: avoid }
p { margin: 0 }
.date { font-size: 0.85rem }
.what { font-weight: 600 }
.columns { --column-width: 14rem; --gap: 0.75rem; margin-top: 0.5rem }
.version { padding: 0.6rem 0.75rem; border-radius: var(--radius); background: var(--muted); font-size: 0.9rem }
.prose { margin-top: 0.35rem; white-space: pre-line }
