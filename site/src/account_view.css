.account { display: grid; gap: 0.6rem }
h3 { margin: 0 0 0.15rem; font-size: 1rem }
p { margin: 0; color: var(--soft-ink); font-size: 0.85rem }
ol { margin: 0 -0.4rem; padding: 0; list-style: none }
li { margin: 0 }

.total { padding: 0.5rem 0.25rem; border-radius: 10px; background: var(--night); text-align: center }
#sum { color: var(--ink); font-size: 1.2rem; font-weight: 600; font-variant-numeric: tabular-nums }

.line { display: flex; align-items: center; gap: 0.5rem; width: 100%; min-height: 2rem; padding: 0 0.4rem; border: 0; font-weight: 400 }
.line[aria-current] { background: var(--cover) }
.line small { margin-inline-start: auto; color: var(--soft-ink); font-size: 0.85rem }
.line b { min-width: 1.5rem; color: var(--coin); text-align: end; font-variant-numeric: tabular-nums }
