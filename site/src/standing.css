.standing { display: flex; align-items: center; gap: 0.6rem; margin-block: -0.4rem; padding-inline-start: 1rem }
.retry { display: flex; flex-wrap: wrap; align-items: center; gap: 0 0.6rem }
#best, #reach { display: flex; align-items: center; gap: 0.3rem; color: var(--soft-ink) }
button { margin-inline-start: auto }

/* A phone has no height to spare, so this goes in the empty corners beside the triangle's point. */
@media (width < 56rem) {
  .standing { height: 2.6rem; margin: -4.6rem -0.3rem 1.4rem; padding: 0; font-size: 0.8rem; line-height: 1.2; pointer-events: none }
  .retry, #reach { max-width: 6.2rem }
  button { min-height: 2.6rem; padding: 0 0.4rem; gap: 0.25rem; font-size: inherit; pointer-events: auto }
}
