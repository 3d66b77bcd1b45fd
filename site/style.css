@import "stet/look";

@palette { color: #c2385a; gray: warm }

:root {
  --radius: 0.8rem;
  --font-sans: ui-rounded, "Nunito", "Trebuchet MS", system-ui, sans-serif;
  --font-heading: Georgia, "DejaVu Serif", serif;
  --sky: #dcefe9;
  --soil: #3a2620;
  --deep-soil: #241612;
  --paper: #fff8ea;
  --ink: #35211c;
  --faded-ink: #76594e;
  --gold: #ffcf4a;
  --berry: #c2385a;
  --secondary: light-dark(#f6ead4, #241612);
}

body { background: var(--soil); }

/* Each last digit has its own color, so that a match can be seen at a glance. */
.digit-1 { --digit: #ffe27a; }
.digit-2 { --digit: #a9d8ff; }
.digit-3 { --digit: #bfe88c; }
.digit-4 { --digit: #d8bfff; }
.digit-5 { --digit: #ffb566; }
.digit-6 { --digit: #86e6d4; }

/* Each player has one color, in the race and in going over a game. */
.you { --player: var(--berry); }
.friend { --player: #4f9139; }
.bird { --player: #3d7fc1; }

/* A patch of soil, for a board that's drawn on paper. */
.plot { padding: 0.4rem; border-radius: 1.3rem; background: var(--soil); }

.panel {
  display: grid;
  gap: 0.75rem;
  padding: 1rem 1.1rem;
  border-radius: 1.3rem;
  background: var(--paper);
  box-shadow: 0 5px 0 var(--deep-soil);
}
.panel p, .popup p, .popup h2 { margin: 0; }
.panel h2 { font-size: 1.15rem; text-align: center; }

/* A question names a seed, which may be long, and all one word. */
dialog.confirm { background: var(--paper); color: var(--ink); overflow-wrap: anywhere; }

.pair { display: grid; grid-template-columns: 1fr 1fr; gap: 0.5rem; }
