.popup { width: min(34rem, 100vw - 1.5rem); background: var(--paper); color: var(--ink); }
.popup :global(:is(th, td)) { background: var(--paper); }
.title { display: flex; align-items: center; justify-content: space-between; }
h2 { font-size: 1.4rem; }
