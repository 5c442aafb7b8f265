.standing { display: flex; align-items: center; gap: 0.6rem; margin-block: -0.4rem; padding-inline-start: 1rem }
.retry { display: flex; flex-wrap: wrap; align-items: center; gap: 0 0.6rem }
#best, #reach { display: flex; align-items: center; gap: 0.3rem; color: var(--soft-ink) }
button { margin-inline-start: auto }
