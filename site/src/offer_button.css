.offer { min-height: 2.75rem; border: 1px solid var(--coin); color: var(--coin); line-height: 1.1; white-space: normal }

@media (width < 56rem) {
  .offer { gap: 0.35rem; padding: 0 0.4rem; font-size: 0.85rem }
}
