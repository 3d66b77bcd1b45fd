.going-over.going-over { width: min(60rem, 100vw - 1.5rem); max-width: none; }

.spread {
  display: grid;
  grid-template-columns: minmax(0, max(14rem, 100dvh - 12rem)) minmax(21rem, 1fr);
  gap: 1.25rem;
}
.plot { align-self: start; padding: 0.4rem; border-radius: 1.3rem; background: var(--soil); }
.notes { display: flex; flex-direction: column; gap: 0.75rem; }

.stepper { --die-size: 2.6rem; display: grid; grid-template-columns: auto 1fr auto auto; align-items: center; gap: 0.75rem; outline: none; }
.stepper h3 { margin: 0; font-size: 1.05rem; white-space: nowrap; }
.dice { display: flex; gap: 0.4rem; }

.rolls { display: grid; grid-template-columns: repeat(14, 1fr); gap: 2px; }
.rolls button { height: 1.6rem; border-radius: 0.4rem; background: #efe2cb; font-size: 0.8rem; text-align: center; }
.rolls .wasteful { background: var(--berry); color: white; font-weight: 800; text-decoration: underline; }
.rolls [aria-current="true"] { box-shadow: 0 0 0 2px var(--ink); }

.whose { align-self: center; margin-top: auto; }

/* On a small screen it takes the whole window, so that the buttons stay put as the words change. */
@media (max-width: 40rem), (max-height: 28rem) {
  .going-over.going-over { width: 100vw; height: 100dvh; max-height: none; margin: 0; padding: 0.3rem 0.5rem 0.5rem; border: none; border-radius: 0; }
  .going-over > :global(.stack) { --gap: 0.2rem; min-height: 100%; }
  .going-over :global(h2) { font-size: 1.1rem; }
  .spread { flex: 1; gap: 0.5rem; grid-template-columns: minmax(0, calc(100dvh - 3.5rem)) minmax(21rem, 1fr); }
  .notes { gap: 0.4rem; }
  .stepper { --die-size: 2.1rem; gap: 0.5rem; }
  .stepper h3 { font-size: 0.95rem; }
}

@media (max-width: 40rem) and (orientation: portrait) {
  .spread { grid-template: auto 1fr / minmax(0, 1fr); }
  .plot { justify-self: center; width: min(100%, max(14rem, 100dvh - 24rem)); }
}
