/* A seed may be long, and all one word. */
a { white-space: normal; overflow-wrap: anywhere; }

.buttons { display: flex; justify-content: end; gap: 0.4rem; }

@media (max-width: 30rem) {
  .games :global(:is(th, td) + :is(th, td)) { padding-inline-start: 0.5rem; }
  .games :global(:is(th, td):not(:last-child)) { padding-inline-end: 0; }
  .buttons { flex-direction: column; padding-block: 0.4rem; }
}
