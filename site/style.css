@import "stet/look";

/* The build works out the page's colors from this one. */
@palette { color: #14586b; gray: warm }

:root {
  --font-heading: Charter, "Bitstream Charter", "Iowan Old Style", Georgia, serif;
  --kowhai: #dfa019;  /* Marks the band that an example is about. */
  --tint: color-mix(in oklab, var(--primary-text) 17%, var(--card));
}

h1 .badge { font-family: var(--font-sans); letter-spacing: normal; vertical-align: middle }
.alert { max-width: none }

/* A main column with a narrower one beside it, which goes underneath on a small screen. */
.with-aside { display: grid; grid-template-columns: minmax(0, 1fr); gap: 2rem; align-items: start }
@media (width >= 60rem) {
  .with-aside { grid-template-columns: minmax(0, 1fr) 20rem }
}

/* A form with its preview beside it. */
.editor { display: grid; grid-template-columns: minmax(0, 1fr); gap: 2.5rem; align-items: start }
@media (width >= 60rem) {
  .editor { grid-template-columns: 26rem minmax(0, 1fr) }
}

/* Two fields side by side. */
.pair { display: grid; grid-template-columns: 1fr 1fr; gap: 0.75rem; align-items: end }

.year-picker { display: flex; align-items: center; gap: 0.6rem; white-space: nowrap }
.year-picker select { width: auto }

@media print {
  .screen-only { display: none }

  /* Where a sheet ends inside a grid or a flex box, Chromium may print one part on top of another.
     So whatever is around a working is a plain block on paper. */
  :is(main, main *):has(.arithmetic) { display: block !important }
  :is(main, main *):has(.arithmetic) > * + * { margin-top: 1.1rem !important }
  main.flow { padding-bottom: 0 }  /* It could fill a blank sheet. */
}

/* Signing in */
.sign-in { width: 100%; max-width: 24rem; margin-inline: auto }
.signed-out { visibility: hidden }
.sign-in-again { width: 26rem; border: 0; background: none; box-shadow: none }
.sign-in-again[open] { display: grid; gap: 1rem }
.sign-in-again > .row { order: -1 }
.sign-in-again::backdrop { background: var(--background) }
