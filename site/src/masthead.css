header {
  display: flex;
  flex-wrap: wrap;
  align-items: center;
  justify-content: space-between;
  gap: 0.25rem 1rem;
  padding: 0.8rem max(1rem, 50% - 32rem) 40px;
  background:
    url(../grass.svg) bottom repeat-x,
    linear-gradient(var(--sky), #f6f6dc) top / 100% calc(100% - 12px) no-repeat;
}

h1 { margin: 0; color: var(--ink); font-size: clamp(1.05rem, 3.2vw, 1.7rem); }
h1 em { color: var(--berry); }

nav { display: flex; }
nav button { color: var(--ink); font-weight: 600; }
nav button:hover { background: #ffffffa0; }
