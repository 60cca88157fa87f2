dialog:has(.unread) { width: 40rem }
.check { color: var(--foreground) }
.unread { margin: 0; padding: 0; list-style: none; overflow-wrap: anywhere }
li { margin: 0 0 0.5rem }

/* Its height is fixed, so that a writer's change doesn't move Publish from under the pointer. */
@media screen {
  .unread { height: min(18rem, 40dvh); overflow-y: auto }
}
