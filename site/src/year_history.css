ol { list-style: none; margin: 0.75rem 0 0; padding: 0 }
li { margin: 0; padding: 0 0 1rem 1rem; border-inline-start: 2px solid var(--border) }
li:last-child { padding-bottom: 0 }
p { margin: 0 }
del, ins { display: block; font-size: 0.85rem; font-variant-numeric: tabular-nums }
del { color: var(--muted-foreground) }
ins { color: var(--primary-text); font-weight: 600; text-decoration: none }
