.notice {
  --tone: var(--spotlight);
  display: grid;
  gap: 0.6rem;
  margin-block: 0.75rem 0;
  padding: 0.8rem 1rem;
  border: 1px solid color-mix(in srgb, var(--tone) 55%, transparent);
  border-radius: 12px;
  background: color-mix(in srgb, var(--tone) 10%, var(--night));
  font-size: 0.925rem;
}

.caution { --tone: var(--alarm) }
.notice :global(p) { margin: 0 }
.notice :global(strong) { color: var(--tone) }
.choices { display: flex; flex-wrap: wrap; gap: 0.5rem }
#risk, #unsaved { margin: 0.6rem 0 0; color: var(--soft-ink); font-size: 0.875rem; text-align: center }
#unsaved { color: var(--alarm) }

@media (width < 56rem) or (height < 40rem) {
  #risk, #unsaved { margin: 0 0 0.5rem }
  .notice { margin-block: 0 0.6rem; padding: 0.6rem 0.8rem; font-size: 0.875rem }
}

/* A small phone on its side has to leave room for a cell above all this. */
@media (height < 25rem) {
  #risk, #unsaved { margin-bottom: 0.25rem }
  .notice { gap: 0.25rem; margin-bottom: 0.3rem; padding-block: 0.3rem }
}
