.keepsake { display: grid; gap: 0.5rem; margin: 0 }
.keepsake :global(.weave) { width: 100%; animation: unroll 3s linear 0.4s backwards }
figcaption { color: var(--soft-ink); font-size: 0.85rem; text-align: center }

@keyframes unroll {
  from { clip-path: inset(0 0 100%) }
  to { clip-path: inset(0) }
}

@media (prefers-reduced-motion: reduce) {
  .keepsake :global(.weave) { animation: none }
}
