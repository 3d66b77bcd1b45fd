.ending { text-align: center; outline: none; }
.total { color: var(--faded-ink); line-height: 1; }
.total b { color: var(--berry); font-size: 4rem; font-weight: 800; }
.sum, .kind, .rivals-kind { color: var(--faded-ink); }
.verdict { text-wrap: balance; }
.verdict.won { color: #2f6d1f; font-weight: 700; }
.caption { margin: 0.4rem 0 -0.7rem; color: var(--faded-ink); }
.sheets { justify-content: center; }

@media (prefers-reduced-motion: no-preference) {
  .total { animation: grow 0.6s cubic-bezier(0.2, 0.9, 0.4, 1.4); }
}

@keyframes grow {
  from { scale: 0.3; }
}
