.best-score { overflow-wrap: anywhere; }

.plot {
  align-self: center;
  width: min(100%, max(14rem, 100dvh - 27rem));
  padding: 0.4rem;
  border-radius: 1.3rem;
  background: var(--soil);
}
