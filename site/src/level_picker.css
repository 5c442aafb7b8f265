.picker { width: min(38rem, 100vw - 1rem); max-width: none }
ul { display: grid; grid-template-columns: repeat(3, minmax(0, 1fr)); gap: 0.5rem; margin: 0; padding: 0; list-style: none }
li { margin: 0 }

a {
  display: grid;
  align-content: start;
  justify-items: center;
  gap: 0.1rem;
  height: 100%;
  padding: 0.7rem 0.25rem 0.6rem;
  border: 1px solid var(--cover);
  border-radius: 12px;
  background: var(--night);
  color: var(--ink);
  text-align: center;
  text-decoration: none;
}

a:hover { background: var(--cover) }
a[aria-current] { border-color: var(--lineage) }
a :global(.weave) { height: 4.25rem }
strong { font: 600 1.1rem var(--font-heading) }
small { color: var(--soft-ink); font-size: 0.78rem }
.record { display: flex; align-items: center; gap: 0.4rem }
.crowns { display: flex; align-items: center; gap: 0.25rem; color: var(--gold); font-size: 0.78rem }
