.play {
  display: grid;
  grid-template-columns: minmax(0, 1fr) 23rem;
  gap: 2rem;
  max-width: 80rem;
  margin-inline: auto;
  padding: 0.5rem 1.5rem 1.5rem;
}

.stage {
  position: sticky;
  top: 0;
  display: grid;
  grid-template-rows: auto minmax(0, 1fr);
  height: min(100dvh, max(26rem, 100dvh - var(--header-height) - 2rem));
}

.frame { display: flex; align-items: center; min-height: 0 }
.side { display: flex; flex-direction: column; gap: 1rem }

/* The dock holds the controls and their notices, and never leaves the window. */
.dock { position: sticky; top: 0; bottom: 0; z-index: 1 }
