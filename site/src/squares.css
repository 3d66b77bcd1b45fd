.square {
  position: relative;
  display: grid;
  place-items: center;
  width: 100%;
  height: 100%;
  border: none;
  background: none;
  opacity: 1;
  outline: none;
  touch-action: manipulation;
  user-select: none;
}
.square:disabled { cursor: default; }

.spot {
  display: grid;
  place-items: center;
  width: 10.8cqw;
  height: 10.8cqw;
  border: 0.5cqw solid transparent;
  border-radius: 36%;
  background: rgb(255 248 234 / 0.42);
  color: #4d1622;
  font-size: max(2.4cqw, 9.5px);
  font-weight: 600;
  line-height: 1;
  white-space: nowrap;
  transition: background-color 0.15s, box-shadow 0.15s, scale 0.15s;
}

/* Each word gets a line. A range mustn't wrap, since it would break at its dash. */
.two-words { white-space: normal; word-spacing: 10cqw; text-align: center; }

.tight .spot { border: 0.4cqw dashed #7a1f3899; }
.roomy .spot { background: white; box-shadow: 0 0 0 0.4cqw var(--gold), 0 0 2.2cqw 0.5cqw #fff3c4; }

.square .filled {
  border: 0.5cqw dashed var(--ink);
  background: var(--digit);
  color: var(--ink);
  font-size: 5.2cqw;
  font-weight: 400;
}
.square .inked { border: 0.45cqw solid var(--ink); font-weight: 800; }

.doomed .spot { text-decoration: line-through 0.45cqw #8d0020; }
.dead .spot { background: repeating-linear-gradient(135deg, #6f5c5c 0 0.9cqw, #8d7a78 0 1.8cqw) border-box; }

.picked .spot { scale: 1.12; box-shadow: 0 0 0 0.6cqw white, 0 1cqw 2cqw #0008; }
.played .spot { scale: 1.15; box-shadow: 0 0 0 0.8cqw white, 0 0 0 1.5cqw var(--ink); }
.advised .spot { outline: 0.9cqw dashed #1c5a99; outline-offset: 0.3cqw; }
.advised.played .spot { outline-offset: 1.9cqw; }
.square:focus-visible .spot { outline: 0.7cqw solid #123f9e; outline-offset: 0.5cqw; }

.bonus, .birds-number {
  position: absolute;
  top: 12%;
  right: 10%;
  padding: 0.15em 0.35em;
  border: 0.3cqw solid var(--ink);
  border-radius: 1em;
  background: var(--gold);
  color: var(--ink);
  font-size: max(2.6cqw, 11px);
  font-weight: 800;
  line-height: 1.1;
}

.birds-number { top: auto; right: -6%; bottom: -8%; z-index: 1; border-color: white; background: #1c5a99; color: white; font-size: max(3.4cqw, 12px); }

@media (hover: hover) {
  .square:enabled:not(.dead):hover .spot:not(.inked) { scale: 1.12; }
}

@media (prefers-reduced-motion: no-preference) {
  .inked { animation: stamp 0.3s ease-out; }
}

@keyframes stamp {
  from { scale: 1.45; rotate: -8deg; }
}
