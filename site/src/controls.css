.controls { display: grid; gap: 0.6rem }
.moves { display: flex; flex-wrap: wrap; gap: 0.6rem }
.name { width: 100% }
button { min-height: 2.75rem }

.buy { flex: 1 }
.buy:enabled { border-color: transparent; background: var(--coin); color: var(--night); font-weight: 600 }
.buy:enabled:hover { filter: brightness(1.08) }

.pencils { display: flex; gap: 0.35rem }
.pencils .icon { flex: none; width: 2.5rem }

.pencil {
  container-type: inline-size;
  flex: 1;
  gap: 0.3rem;
  min-width: 0;
  padding: 0;
  border: 1.5px dashed var(--color);
  background: color-mix(in srgb, var(--color) 16%, var(--night));
  color: var(--color);
  font-size: 1.2rem;
  font-weight: 700;
}

.pencil:enabled:hover { background: color-mix(in srgb, var(--color) 30%, var(--night)) }
.pencil:enabled[aria-pressed="true"] { background: var(--color); color: var(--night) }
.pencil :global(svg) { width: 0.85rem; height: 0.85rem }

@container (width < 3rem) {
  .pencil :global(svg) { display: none }
}
