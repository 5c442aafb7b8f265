header {
  display: flex;
  align-items: center;
  gap: 0.4rem;
  max-width: 80rem;
  height: 4.5rem;
  margin-inline: auto;
  padding-inline: 1.5rem;
}

h1 { margin: 0 auto 0 0; font-size: 1.6rem; font-weight: 600; letter-spacing: 0 }
nav { display: flex; align-items: center; gap: 0.15rem }
#level { white-space: nowrap }

@media (width < 56rem) {
  header { gap: 0.15rem; height: auto; min-height: 3.25rem; padding-inline: 0.75rem }
  .words { display: none }

  /* The title wraps first, and the puzzle's name only if that isn't enough. */
  h1 { flex: 1; font-size: 1.05rem; line-height: 1.1 }
  #level { flex-shrink: 1; line-height: 1.1; white-space: normal }
}

/* A touch screen's arrows are wider, and the narrowest has just enough room for both. */
@media (width < 22rem) {
  header { padding-inline-end: 0.25rem }
  #level { padding-inline: 0.4rem }
}
