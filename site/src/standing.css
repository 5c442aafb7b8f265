.standing { display: flex; flex-wrap: wrap; align-items: center; gap: 0 0.6rem; margin-block: -0.4rem; padding-inline-start: 1rem }
.standing > span { display: flex; align-items: center; gap: 0.3rem; color: var(--soft-ink) }
button { margin-inline-start: auto }

@media (width < 56rem) {
  .standing { margin-block: -0.3rem -0.6rem; padding-inline-start: 0.8rem; font-size: 0.8rem }
  button { min-height: 1.9rem; padding: 0 0.6rem; font-size: inherit }
}
