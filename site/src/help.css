dl { display: grid; grid-template-columns: auto 1fr; align-items: center; gap: 1rem; margin: 0; }
dt { display: flex; align-items: center; justify-content: center; gap: 2px; color: var(--ink); font-weight: 800; }
dd { margin: 0; }

.tile, .bead { display: grid; place-items: center; color: var(--ink); forced-color-adjust: none; }
.tile { width: 2rem; height: 2rem; border: 2px solid; border-radius: 36%; background: var(--digit); }
.hatched { border: none; background: repeating-linear-gradient(135deg, #6f5c5c 0 4px, #8d7a78 0 8px); }
.bead { width: 1.3rem; height: 1.3rem; border-radius: 50%; background: var(--gold); font-size: 0.75rem; }
.rise, .crosses { color: var(--berry); font-size: 1.5rem; }

.primer { display: grid; gap: 0.3rem; margin: 0; padding: 0 1.1rem; color: #e6cfb0; list-style: none; }
.primer li { margin: 0; line-height: 1.3; }
.primer b { color: var(--gold); }
