svg { flex: none; width: 1.35rem; height: 1.35rem; vertical-align: middle }

.sign { fill: var(--night); stroke: var(--ink); stroke-width: 1.5; stroke-linecap: round; stroke-linejoin: round; pointer-events: none }
.sign path { fill: none; stroke-width: 2.2 }
.needless { fill: var(--error); stroke: white }
.missed { fill: var(--ink); stroke: var(--night) }
