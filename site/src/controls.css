.controls { display: grid; gap: 0.6rem }
.moves { display: flex; gap: 0.5rem }
button { min-height: 2.75rem }

.buy { flex: 1 }
.buy:enabled { border-color: transparent; background: var(--coin); color: var(--night); font-weight: 600 }
.buy:enabled:hover { filter: brightness(1.08) }
