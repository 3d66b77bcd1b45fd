/* Its colors and shading are the game, so they're kept in high contrast. */
.board { position: relative; container-type: inline-size; forced-color-adjust: none; }
svg { display: block; width: 100%; overflow: visible; }

.squares {
  position: absolute;
  inset: 0;
  display: grid;
  grid-template: repeat(5, 20%) / repeat(5, 20%);
}

.bridge { color: #d9b98f; transition: opacity 0.3s; }
.bridge path { stroke: currentColor; stroke-width: 3; transition: stroke-width 0.3s; }
.bridge circle { fill: var(--deep-soil); stroke: currentColor; stroke-width: 1.5; }
.bridge text { fill: #ffe9c7; font-size: 13px; font-weight: 700; text-anchor: middle; }

.bridge.lost { opacity: 0.16; }
.bridge.matched { color: var(--gold); filter: drop-shadow(0 0 5px var(--gold)); }
.bridge.matched path { stroke-width: 10; }
.bridge.matched circle { fill: var(--gold); stroke-width: 4; }
.bridge.matched text { fill: var(--ink); }
