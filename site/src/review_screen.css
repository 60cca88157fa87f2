.miss { row-gap: 1rem }
.miss p { margin-block: 0 }
.miss h2 { overflow-wrap: anywhere; font-family: var(--font-heading); font-size: 1.25rem }
.miss h2 a { color: inherit; text-decoration: none }
.miss h2 a:hover { text-decoration: underline }
.reason { color: var(--destructive); font-weight: 600 }
.remedy { align-self: stretch; padding: 1rem; border-radius: var(--radius); background: var(--muted) }
