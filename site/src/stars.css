.stars { display: inline-flex; gap: 0.1em; color: var(--faint-ink) }
.stars span { display: flex }
.stars :global(svg) { width: 1em; height: 1em; stroke-width: 1.5 }
.earned { color: var(--gold) }
.earned :global(svg) { fill: currentColor }

.crown { display: inline-flex; flex: none; vertical-align: middle; color: var(--faint-ink) }
.crown :global(svg) { width: 1.15em; height: 1.15em; stroke-width: 1.5 }
.lit { color: var(--gold) }
.lit :global(svg) { fill: currentColor }
