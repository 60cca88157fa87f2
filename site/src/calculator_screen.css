/* A large amount gets a row to itself, and doesn't run into the next or off a phone's screen. */
.stats { display: flex; flex-wrap: wrap }
.stats > div { flex: 1 1 9rem; min-width: max-content }

.card { break-inside: avoid }
