.clash {
  display: grid;
  gap: 0.5rem;
  margin-bottom: 0.5rem;
  padding: 0.75rem 1rem;
  border-inline-start: 3px solid var(--kowhai);
  border-radius: var(--radius);
  background: var(--muted);
  color: var(--foreground);
}
.columns { --column-width: 14rem; --gap: 0.75rem }
p, li { margin: 0 }
ul { margin: 0; padding: 0; list-style: none; font-variant-numeric: tabular-nums }
