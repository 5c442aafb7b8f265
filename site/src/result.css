.result { display: grid; gap: 0.75rem }
.heading { display: flex; align-items: center; justify-content: space-between; font-size: 1.6rem }
h2 { margin: 0; outline: none; font-size: inherit }
p { margin: 0; color: var(--soft-ink) }
.onward { display: flex; gap: 0.5rem }
.onward a { flex: 1; min-height: 2.75rem }
#crown { display: flex; align-items: center; gap: 0.6rem; color: var(--gold) }
#crown :global(.crown) { font-size: 1.5rem }
