.dice { display: flex; gap: var(--die-gap); }

.die { width: var(--die-size); fill: var(--ink); rotate: -6deg; }
.die:nth-child(2) { rotate: 3deg; --tumble: 0.55s; }
.die:nth-child(3) { rotate: 8deg; --tumble: 0.7s; }

rect { stroke: var(--ink); stroke-width: 2; }
.face { fill: var(--digit); }

@media (prefers-reduced-motion: no-preference) {
  .die { animation: tumble var(--tumble, 0.4s) cubic-bezier(0.2, 0.9, 0.4, 1.15); }
}

@keyframes tumble {
  from { transform: translate(-1.5rem, -1rem) rotate(-280deg) scale(0.4); }
}
