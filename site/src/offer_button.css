.offer { min-height: 2.75rem; border: 1px solid var(--coin); color: var(--coin); line-height: 1.1; white-space: normal }
