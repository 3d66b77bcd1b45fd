.going-over.going-over { width: min(60rem, 100vw - 1.5rem); max-width: none; }

.spread {
  display: grid;
  grid-template-columns: minmax(0, max(14rem, 100dvh - 12rem)) minmax(22rem, 1fr);
  gap: 1.25rem;
}
.plot { align-self: start; padding: 0.4rem; border-radius: 1.3rem; background: var(--soil); }
.notes { display: flex; flex-direction: column; gap: 0.75rem; }

.stepper { --die-size: 2.6rem; display: grid; grid-template-columns: auto 1fr auto auto; align-items: center; gap: 0.75rem; }
.stepper h3 { margin: 0; font-size: 1.05rem; white-space: nowrap; }
.dice { display: flex; gap: 0.4rem; }

.rolls { display: grid; grid-template-columns: repeat(14, 1fr); gap: 2px; }
.rolls button { height: 1.6rem; border-radius: 0.4rem; background: #efe2cb; font-size: 0.8rem; text-align: center; }
.rolls .wasteful { background: var(--berry); color: white; font-weight: 800; text-decoration: underline; }
.rolls [aria-current="true"] { box-shadow: 0 0 0 2px var(--ink); }

.whose { align-self: center; margin-top: auto; }
