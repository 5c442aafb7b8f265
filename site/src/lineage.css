.lineage { pointer-events: none }
.weight { fill: var(--lineage); font-size: 13px; font-weight: 600; text-anchor: middle; dominant-baseline: central }
.arc path { fill: none; stroke: var(--lineage); stroke-width: 2.5; stroke-dasharray: 0 6; stroke-linecap: round }
.arc circle { fill: none; stroke: var(--lineage); stroke-width: 2.5 }
.arc { filter: drop-shadow(0 0 1px var(--night)) drop-shadow(0 0 1px var(--night)) }

/* A curve crosses both the page and the cells, so it has a halo of the opposite color. */
@media (forced-colors: active) {
  .weight { fill: CanvasText }
  .arc :is(path, circle) { stroke: CanvasText }
  .arc { filter: drop-shadow(0 0 1px Canvas) drop-shadow(0 0 1px Canvas) }
}
