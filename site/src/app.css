.garden { min-height: 100dvh; background: var(--soil) url(../soil.svg); color: var(--ink); }

header {
  display: flex;
  flex-wrap: wrap;
  align-items: center;
  justify-content: space-between;
  gap: 0.25rem 1rem;
  padding: 0.8rem max(1rem, 50% - 32rem) 40px;
  background:
    url(../grass.svg) bottom repeat-x,
    linear-gradient(var(--sky), #f6f6dc) top / 100% calc(100% - 12px) no-repeat;
}

h1 { margin: 0; color: var(--ink); font-size: clamp(1.05rem, 3.2vw, 1.7rem); }
h1 em { color: var(--berry); }

main {
  display: grid;
  grid-template-columns: minmax(0, clamp(26rem, 100dvh - 8.5rem, 42rem)) 22.5rem;
  justify-content: center;
  align-items: start;
  gap: 1rem 2.25rem;
  padding: 1rem;
}

.side { display: grid; grid-template-columns: minmax(0, 1fr); gap: 1rem; }

.seed { color: #d9b98f; text-align: center; overflow-wrap: anywhere; }
.seed b { color: var(--paper); user-select: all; }
