/* Its top is fixed, so that Next stays under the pointer as the words change. */
.going-over.going-over { width: min(60rem, 100vw - 1.5rem); max-width: none; margin-top: max(1rem, 50dvh - 21rem); }

.spread {
  display: grid;
  grid-template-columns: minmax(0, max(14rem, 100dvh - 12rem)) minmax(23.5rem, 1fr);
  gap: 1.25rem;
}
.plot { align-self: start; }
.notes { display: flex; flex-direction: column; gap: 0.75rem; min-height: min(32rem, 100dvh - 12rem); }

.stepper { --die-size: 2.6rem; --die-gap: 0.4rem; display: grid; grid-template-columns: auto 1fr auto auto; align-items: center; gap: 0.75rem; outline: none; }
.stepper h3 { margin: 0; font-size: 1.05rem; line-height: 1.1; }

.rolls { display: grid; grid-template-columns: repeat(14, 1fr); gap: 2px; }
.rolls button { height: 1.6rem; border-radius: 0.4rem; background: #efe2cb; font-size: 0.8rem; text-align: center; }
.rolls .wasteful { background: var(--berry); color: white; font-weight: 800; text-decoration: underline; }
.rolls [aria-current="true"] { box-shadow: 0 0 0 2px var(--ink); }

.choices { display: flex; flex-wrap: wrap; justify-content: space-between; gap: 0.4rem 0.2rem; margin-top: auto; }
.choices .alert { width: 100%; }

/* On a small screen it takes the whole window, though not the scroll bar, as 100vw would. */
@media (max-width: 46rem), (max-height: 28rem) {
  .going-over.going-over { width: 100%; height: 100dvh; max-height: none; margin: 0; padding: 0.3rem 0.5rem 0.5rem; border: none; border-radius: 0; }
  .going-over > :global(.stack) { --gap: 0.2rem; min-height: 100%; }
  .going-over :global(h2) { font-size: 1.1rem; }
  .spread { flex: 1; gap: 0.5rem; grid-template-columns: minmax(0, calc(100dvh - 3.5rem)) minmax(21rem, 1fr); }
  .notes { gap: 0.4rem; min-height: 0; }
  .stepper { --die-size: 2.1rem; gap: 0.5rem; }
  .stepper h3 { font-size: 0.95rem; }
  .choices button { padding-inline: 0.55rem; font-size: 0.8rem; }
  .choices .alert { padding: 0.2rem 0.6rem; font-size: 0.78rem; line-height: 1.25; }
}

@media (max-width: 46rem) and (orientation: portrait) {
  .spread { grid-template: auto 1fr / minmax(0, 1fr); }
  .plot { justify-self: center; width: min(100%, max(14rem, 100dvh - 24.5rem)); }
}

@media (forced-colors: active) {
  .rolls [aria-current="true"] { background: Highlight; color: HighlightText; }
}
