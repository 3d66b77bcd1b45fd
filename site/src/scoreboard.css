dl { display: grid; grid-template-columns: repeat(3, 1fr); margin: 0; text-align: center; }
dt { color: var(--faded-ink); font-size: 0.8rem; }
dd { display: grid; place-items: center; height: 2.3rem; margin: 0; font-size: 1.7rem; font-weight: 800; line-height: 1; }

.misses { display: flex; gap: 0.25rem; }
.miss {
  display: grid;
  place-items: center;
  width: 1.6rem;
  height: 1.6rem;
  border: 2px solid #bfa88f;
  border-radius: 50%;
  font-size: 1.1rem;
  transition: background-color 0.3s;
}
.miss.taken { border-color: var(--berry); background: var(--berry); color: white; forced-color-adjust: none; }

ul { display: grid; gap: 0.35rem; margin: 0; padding: 0; }
.lane { display: grid; grid-template-columns: 5rem 1fr 3.7rem; align-items: center; gap: 0.5rem; margin: 0; }

.track { position: relative; height: 0.7rem; border-radius: 1rem; background: #efe2cb; forced-color-adjust: none; }
.bar { position: absolute; height: 100%; border-radius: 1rem; background: var(--player); transition: width 0.5s; }
.bar.final { opacity: 0.2; }
.points { white-space: nowrap; }
.lane small { color: var(--faded-ink); }
.kind { display: block; line-height: 1; }

@media (max-width: 52rem) {
  dl { display: flex; justify-content: space-between; }
  dl div { display: flex; align-items: center; gap: 0.3rem; }
  dt { white-space: nowrap; }
  dd { height: 1.6rem; font-size: 1.1rem; }
  .misses { gap: 0.15rem; }
  .miss { width: 1.15rem; height: 1.15rem; font-size: 0.8rem; }
}
