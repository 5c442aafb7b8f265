.purse { display: grid; gap: 0.6rem }

dl { display: flex; flex-wrap: wrap; gap: 1.5rem; margin: 0 }
dl > div { display: grid }
dt { color: var(--soft-ink); font-size: 0.8rem; font-weight: 400 }
dd { margin: 0; font-size: 1.6rem; font-weight: 600; line-height: 1.2; font-variant-numeric: tabular-nums }
#spent { color: var(--coin) }
.over #spent { color: var(--alarm) }
.possible { margin-inline-start: auto; text-align: end }

.gauge { height: 6px; border-radius: 3px; background: var(--night); overflow: hidden }
.gauge div { height: 100%; border-radius: inherit; background: var(--coin); transition: width 0.4s }
.over .gauge div { background: var(--alarm) }

p { margin: 0; color: var(--soft-ink); font-size: 0.875rem }
