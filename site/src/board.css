.board {
  display: block;
  width: 100%;
  max-height: 100%;
  margin-inline: auto;
  overflow: visible;
  user-select: none;
  -webkit-tap-highlight-color: transparent;
  touch-action: manipulation;
}

text { text-anchor: middle; dominant-baseline: central }
polygon { stroke-linejoin: round }

.letter { fill: var(--ink); font: 600 16px var(--font-heading) }
.row-number { fill: var(--faint-ink); font-size: 12px }

.tile { cursor: pointer; outline: none; transition: opacity 0.3s }
.cover { fill: var(--cover); stroke: var(--cover-edge); stroke-width: 1.5; transition: fill 0.15s, stroke 0.15s }
.board .tile:hover .cover { stroke: var(--ink) }

.stone .cover { fill: var(--night); stroke: var(--stone) }
.ancestor .cover { fill: var(--ancestor); stroke: color-mix(in srgb, var(--lineage) 65%, var(--night)) }
.ancestor.stone .cover { fill: color-mix(in srgb, var(--ancestor) 55%, var(--night)) }
.grain { fill: url(#hatching) }
.hatch { stroke: var(--faint-ink); stroke-opacity: 0.3; stroke-width: 1.5 }

.price circle { fill: #4d4330; stroke: #a38d58; stroke-width: 1.5 }
.price text { fill: #f6e6bb; font-size: 14px; font-weight: 600 }

.cursor { fill: none; stroke: white; stroke-width: 2.5; pointer-events: none }

.face { animation: turn-over 0.35s ease-out backwards }
.face polygon { fill: var(--color); stroke: var(--color); stroke-width: 2.5 }
.face text { fill: var(--night); font-size: 25px; font-weight: 700 }

.mark polygon {
  fill: color-mix(in srgb, var(--color) 22%, var(--night));
  stroke: var(--color);
  stroke-width: 1.5;
  stroke-dasharray: 5 3;
}

.mark text { fill: var(--color); font-size: 25px; font-style: italic; font-weight: 600 }

.clash { pointer-events: none }
.clash polygon { fill: none; stroke: var(--error); stroke-width: 2; stroke-dasharray: 2 5; stroke-linecap: round }
.clash circle { fill: var(--error); stroke: var(--night); stroke-width: 2 }
.clash text { fill: white; font-size: 14px; font-weight: 700 }

.spotlight {
  fill: none;
  stroke: var(--spotlight);
  stroke-width: 3;
  filter: drop-shadow(0 0 4px var(--spotlight));
  pointer-events: none;
}

.dimmed { opacity: 0.3 }

@keyframes turn-over {
  from { transform: scaleX(0); filter: brightness(1.8) }
}

@media (prefers-reduced-motion: reduce) {
  .face { animation: none }
}

/* A contrast theme changes the page's color, but leaves an SVG's as they are. */
@media (forced-colors: active) {
  .letter, .row-number { fill: CanvasText }
  .cursor { stroke: CanvasText; stroke-width: 3.5; filter: drop-shadow(0 0 1px Canvas) }
  .spotlight { stroke: LinkText; stroke-dasharray: 6 5 }
}
