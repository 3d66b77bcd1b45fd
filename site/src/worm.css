polyline, .segment, .arrow, .mouth { fill: none; stroke-linejoin: round; }
polyline, .arrow, .mouth { stroke-linecap: round; }

.burrow { stroke: var(--deep-soil); stroke-width: 101; }
.belly { stroke: #a8505a; stroke-width: 66; translate: 0 4px; }

.flesh { color: hsl(calc(26 - var(--step) * 1.8) calc(96% - var(--step) * 1%) calc(84% - var(--step) * 1.1%)); }
.segment { stroke: currentColor; stroke-width: 66; }
.end { fill: currentColor; }
.arrow { stroke: #7a1f38; stroke-opacity: 0.55; stroke-width: 3.2; }

.pupil { fill: var(--ink); }
.mouth { stroke: var(--ink); stroke-width: 3; }
.eye { transform-box: fill-box; transform-origin: center; }

@media (prefers-reduced-motion: no-preference) {
  .eye { animation: blink 6s infinite; }
}

@keyframes blink {
  96%, 100% { scale: 1 1; }
  98% { scale: 1 0.1; }
}
