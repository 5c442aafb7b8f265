.weave { display: block; max-width: 100% }
path { stroke: var(--color); stroke-width: 54; stroke-linecap: round }
.color-0 { stroke-opacity: 0.3 }
