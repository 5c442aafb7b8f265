.inspector { display: grid; gap: 0.5rem }
h2 { margin: 0; font-size: 1.15rem }
p { margin: 0; color: var(--soft-ink); font-size: 0.925rem }
#formula { color: var(--lineage); font: 600 1.2rem var(--font-heading) }

ul { display: grid; gap: 0.35rem; margin: 0; padding: 0.6rem 0 0; border-top: 1px solid var(--cover); list-style: none }
li { display: flex; align-items: center; justify-content: space-between; margin: 0; color: var(--soft-ink); font-size: 0.925rem }

/* This is the key to the dotted curves on the board. */
.leap > span::after {
  content: "";
  display: inline-block;
  width: 1.5rem;
  margin-inline-start: 0.5rem;
  border-top: 3px dotted var(--lineage);
  vertical-align: middle;
}
