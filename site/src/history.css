/* A seed may be long, and all one word. */
a { white-space: normal; overflow-wrap: anywhere; }

.buttons { display: flex; flex-wrap: wrap; justify-content: end; gap: 0.4rem; }

/* On a phone, the buttons are stacked, to leave room for the seed. */
@media (max-width: 30rem) {
  .games :global(tr > :not(:first-child)) { padding-inline-start: 0.5rem; }
  .games :global(tr > :not(:last-child)) { padding-inline-end: 0; }
  .games :global(tr > :last-child) { width: 6rem; min-width: 0; }
  .buttons { flex-direction: column; padding-block: 0.4rem; }
}
