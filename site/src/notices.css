.notice {
  --tone: var(--spotlight);
  display: grid;
  gap: 0.6rem;
  margin-block: 0.75rem 0;
  padding: 0.8rem 1rem;
  border: 1px solid color-mix(in srgb, var(--tone) 55%, transparent);
  border-radius: 12px;
  background: color-mix(in srgb, var(--tone) 10%, var(--night));
  font-size: 0.925rem;
}

.caution { --tone: var(--alarm) }
.notice :global(p) { margin: 0 }
.notice :global(strong) { color: var(--tone) }
.choices { display: flex; flex-wrap: wrap; gap: 0.5rem }
#risk, #unsaved { margin: 0.6rem 0 0; color: var(--soft-ink); font-size: 0.875rem; text-align: center }
#unsaved { color: var(--alarm) }
