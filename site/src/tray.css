.tray { --die-size: 4.4rem; --die-gap: 1rem; }
.tray :global(.dice) { justify-content: center; padding-bottom: 0.3rem; }
.offers { display: flex; justify-content: center; gap: 0.4rem; }

.offer {
  flex: 0 1 3.1rem;
  min-width: 0;
  height: 3.1rem;
  padding: 0;
  border: 2px solid var(--ink);
  border-radius: 36%;
  background: var(--digit);
  color: var(--ink);
  font-size: 1.3rem;
  font-weight: 800;
  transition: translate 0.12s, opacity 0.12s;
}
.offer:enabled:hover { translate: 0 -2px; }
.offer.unsuited { opacity: 0.55; }
.offer[aria-pressed="true"] { background: var(--ink); color: var(--digit); box-shadow: 0 0 0 3px var(--digit); }
.offer:disabled { border-style: dotted; background: none; opacity: 0.45; text-decoration: line-through; }

/* There's always room for two lines, so that the button stays under the pointer. */
.guidance { display: grid; place-items: center; min-height: 2lh; text-align: center; text-wrap: balance; }
.missed .guidance { color: var(--berry); font-weight: 700; }

.go { height: 2.9rem; font-size: 1.05rem; font-weight: 700; }
.missed .go { background: var(--ink); }

/* On a phone, the board and the whole of the tray have to fit on the screen together. */
@media (max-width: 52rem), (max-height: 28rem) {
  .tray { --die-size: 2.6rem; --die-gap: 0.6rem; grid-template-columns: 1fr auto 1fr; align-items: center; gap: 0.4rem; padding: 0.6rem 0.8rem 0.8rem; }
  .tray h2 { font-size: 1rem; text-align: start; }
  .offers, .guidance, .go { grid-column: 1 / -1; }
  .guidance { font-size: 0.875rem; line-height: 1.3; }
}
