.play {
  display: grid;
  grid-template-columns: minmax(0, 1fr) 23rem;
  gap: 2rem;
  max-width: 80rem;
  margin-inline: auto;
  padding: 0.5rem 1.5rem 1.5rem;
}

.stage {
  position: sticky;
  top: 0;
  display: grid;
  grid-template-rows: auto minmax(0, 1fr);
  height: max(26rem, 100dvh - 6.5rem);
}

.frame { display: flex; align-items: center; min-height: 0 }
.side { display: flex; flex-direction: column; gap: 1rem }

/* On a phone everything is in one column, and the controls stay within a thumb's reach. */
@media (width < 56rem) {
  .play { display: flex; flex-direction: column; gap: 0.75rem; min-height: calc(100dvh - 3.75rem); padding: 0 0.75rem }
  .stage { position: static; height: auto }
  .frame { margin-inline: -0.5rem }
  .side { display: contents }
  .side > :global(.purse) { order: -1 }

  .dock {
    position: sticky;
    bottom: 0;
    display: flex;
    flex-direction: column-reverse;
    order: 1;
    margin: auto -0.75rem 0;
    padding: 0.6rem 0.75rem;
    border-top: 1px solid var(--cover-edge);
    background: var(--panel);
  }
}
