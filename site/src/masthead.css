header {
  display: flex;
  flex-wrap: wrap;
  align-items: center;
  justify-content: space-between;
  gap: 0.25rem 1rem;
  padding: 0.8rem max(1rem, 50% - 32rem) 40px;
  background:
    url(../grass.svg) bottom repeat-x,
    linear-gradient(var(--sky), #f6f6dc) top / 100% calc(100% - 12px) no-repeat;
}

h1 { margin: 0; color: var(--ink); font-size: clamp(1.05rem, 3.2vw, 1.7rem); }
h1::after {
  content: "";
  position: absolute;
  width: 56px;
  height: 49px;
  margin: 4px 0 0 1.25rem;
  background: url(../bird.svg);
}
h1 em { color: var(--berry); }

nav { display: flex; }
nav button { color: var(--ink); font-weight: 600; }
nav button:hover { background: #ffffffa0; }

@media (max-width: 62rem) {
  header { gap: 0; padding: 0.3rem 0.4rem 26px 0.8rem; background-size: auto 26px, 100% calc(100% - 9px); }
  h1 { font-size: clamp(0.8rem, 3.5vw, 1.6rem); }
  nav button { padding-inline: 0.55rem; }
  h1::after, nav span { display: none; }
}

/* The buttons take the theme's color, which may be as pale as the sky. */
@media (forced-colors: active) {
  header { background-image: url(../grass.svg), none; }
}
