.book { display: grid; grid-template-columns: minmax(0, 1fr); gap: 1.5rem 3rem; align-items: start }
aside, .entries { display: grid; grid-template-columns: minmax(0, 1fr); gap: 1.5rem }
aside { overflow-wrap: anywhere }
.entries > small { display: block }
aside h2, aside p { margin-bottom: 0.4rem }

.contents a { display: grid; grid-template-columns: 2.1rem 1fr; padding-block: 0.25rem; text-decoration: none }
.contents a:hover { color: var(--foreground) }
.contents span { width: 1.5rem; text-align: center }

@media screen and (width >= 60rem) {
  .book { grid-template-columns: 18rem minmax(0, 1fr) }
  aside { position: sticky; top: 5rem; max-height: calc(100dvh - 6rem); overflow-y: auto }
}
