.help { width: min(38rem, 100vw - 1rem); max-width: none }
h3 { margin: 1.1rem 0 0.3rem; font-size: 1.1rem }
p, ol, ul { margin: 0.5rem 0 0; color: var(--soft-ink) }
strong { color: var(--ink) }
ul { padding: 0; list-style: none }
ul li { display: flex; align-items: center; gap: 0.6rem }
.keyboard :global(.shortcuts) { display: block; columns: 2; column-gap: 2rem }
