.garden { min-height: 100dvh; background: var(--soil) url(../soil.svg); color: var(--ink); }

main {
  display: grid;
  grid-template-columns: minmax(0, clamp(26rem, 100dvh - 8.5rem, 42rem)) 22.5rem;
  justify-content: center;
  align-items: start;
  gap: 1rem 2.25rem;
  padding: 1rem;
}

main > :global(.save-notice) { grid-column: 1 / -1; margin: 0; }

.side { display: grid; grid-template-columns: minmax(0, 1fr); gap: 1rem; }

.seed { margin: 0; color: #d9b98f; text-align: center; overflow-wrap: anywhere; }
.seed b { color: var(--paper); user-select: all; }

@media (max-width: 52rem) {
  main { grid-template-columns: minmax(0, clamp(20rem, 100dvh - 20.75rem, 36rem)); gap: 0.6rem; padding: 0.4rem 0.5rem 1rem; }
  .side { gap: 0.7rem; }

  /* The board gives up the room that the notice takes. */
  main > :global(.save-notice) { padding: 0.2rem 0.6rem; font-size: 0.8rem; line-height: 1.25; }
  main > :global(.save-notice + .board) { margin-inline: 1.6rem; }

  /* The scores join the tray, which brings their first line onto the screen. */
  .side :global(.tray) { padding-bottom: 0.4rem; border-radius: 1.3rem 1.3rem 0 0; }
  .side :global(.tray + .panel) { margin-top: -0.7rem; padding: 0 0.8rem 1rem; border-radius: 0 0 1.3rem 1.3rem; }
}

@media (max-width: 60rem) and (orientation: landscape) {
  main { grid-template-columns: minmax(0, max(19rem, 100dvh - 6rem)) minmax(0, 21rem); gap: 1rem; }
}

/* The panels lose their paper, and the pebbles would show through them. */
@media (forced-colors: active) {
  .garden { background-image: none; }
}
