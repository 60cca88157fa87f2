.years h2 { margin: 0.5rem 0.75rem }
.years a {
  display: flex;
  flex-wrap: wrap;
  gap: 0 0.75rem;
  padding: 0.55rem 0.75rem;
  border-radius: var(--radius);
  color: inherit;
  font-variant-numeric: tabular-nums;
  text-decoration: none;
}
.years a:hover { background: var(--muted) }
.years a[aria-current] { background: var(--tint) }
.years .status { margin-inline-start: auto }
.special-wording { flex-basis: 100% }
