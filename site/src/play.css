.play {
  display: grid;
  grid-template-columns: minmax(0, 1fr) 23rem;
  gap: 2rem;
  max-width: 80rem;
  margin-inline: auto;
  padding: 0.5rem 1.5rem 1.5rem;
}

.stage {
  position: sticky;
  top: 0;
  display: grid;
  grid-template-rows: auto minmax(0, 1fr);
  height: min(100dvh, max(26rem, 100dvh - 6.5rem));
}

.frame { display: flex; align-items: center; min-height: 0 }
.side { display: flex; flex-direction: column; gap: 1rem }

/* The dock holds the controls and their notices, and never leaves the window. */
.dock { position: sticky; top: 0; bottom: 0; z-index: 1 }

/* In a small window it stays at the bottom, and notices open above the controls, so that no button
   moves under the player's thumb. */
@media (width < 56rem) or (height < 40rem) {
  .play { min-height: calc(100dvh - 4.5rem); padding-block: 0 }

  .dock {
    top: auto;
    display: flex;
    flex-direction: column-reverse;
    order: 1;
    margin: auto -0.75rem 0;
    padding: 0.6rem 0.75rem;
    border-top: 1px solid var(--cover-edge);
    background: var(--panel);
  }
}

@media (height < 25rem) {
  .dock { padding-block: 0.3rem }
}

/* On a phone everything is in one column. */
@media (width < 56rem) {
  .play {
    display: flex;
    flex-direction: column;
    gap: 0.6rem;
    max-width: 40rem;
    min-height: calc(100dvh - 3.25rem);
    padding: 0 0.75rem;
  }

  .stage, .side { display: contents }
  .side > :global(.purse), .side > :global(.offer) { order: -2 }
  .side > :global(.standing) { order: -1 }
  .frame { order: -1; margin-inline: -0.75rem }

  /* The whole board fits above a notice, unless that would make its cells too small to tap. */
  .frame > :global(.board) { max-height: max(20rem, 100dvh - 19rem) }
}
