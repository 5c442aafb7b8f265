/* All that depends on the window's size. A view's own sheet has the full layout, with the board on
   the left and the panels on the right. The smaller layouts follow, each with where it starts, and
   a window gets every one that it's small enough for. In a media query, a rem is 16 pixels.

     Compact        The dock, with the controls and their notices, stays at the window's foot.
     Short          The dock is as thin as it can be.
     One column     The panels go above and below the board, and the dock lies over them.
     Small board    The board's small print is larger.
     Narrow         The level picker is tighter.
     Narrowest      The header is tighter.

   This sheet comes before the views' own, so each selector has to be more specific than theirs. */

:root {
  --header-height: 4.5rem;
  --scroll-gap: 0.5rem;
  scroll-padding-block: var(--scroll-gap);
}

/* Compact: a phone, or any window that's narrow or short. */
@media (width < 56rem) or (height < 40rem) {
  .page .play { min-height: calc(100dvh - var(--header-height)); padding-block: 0 }
  .play .panel { padding: 0.6rem 0.8rem }

  /* Notices open above the controls, so that no button moves under the player's thumb. */
  .play .dock {
    top: auto;
    display: flex;
    flex-direction: column-reverse;
    order: 1;
    margin: auto -0.75rem 0;
    padding: 0.6rem 0.75rem;
    border-top: 1px solid var(--cover-edge);
    background: var(--panel);
  }

  .dock .controls { gap: 0.45rem }
  .controls .moves { flex-wrap: nowrap; gap: 0.35rem }
  .controls .moves button { gap: 0.25rem; padding-inline: 0.55rem; font-size: 0.9rem }
  .controls .buy { min-width: 0; padding-block: 0; line-height: 1.1; white-space: normal }
  .controls .name { flex: none; width: auto }
  .controls .roomy { display: none }

  .play :is(#risk, #unsaved) { margin: 0 0 0.5rem }
  .dock .notice { margin-block: 0 0.6rem; padding: 0.6rem 0.8rem; font-size: 0.875rem }

  .play .purse { gap: 0.35rem }
  .purse dl { gap: 0 0.6rem }
  .purse dl > div { display: flex; align-items: baseline; gap: 0.3rem }
  .purse dt { font-size: 0.75rem }
  .purse dd { font-size: 1.05rem }
  .purse p { font-size: 0.8rem }
}

/* Short: a small phone on its side, which has to leave room for a cell above the dock. */
@media (height < 25rem) {
  .play .dock { padding-block: 0.3rem }
  .play :is(#risk, #unsaved) { margin-bottom: 0.25rem }
  .dock .notice { gap: 0.25rem; margin-bottom: 0.3rem; padding-block: 0.3rem }
}

/* One column: a phone, or half a laptop's screen. focus.stet finds the query by this heading. */
@media (width < 56rem) {
  :root {
    --header-height: 3.25rem;

    /* The dock with the controls and the cost of a guess, and a gap above it. */
    --room-for-controls: 11.5rem;

    /* The header and the purse above the board, and the dock below it. */
    --room-round-board: 19rem;
  }

  /* Whatever is scrolled to has to clear the dock. With a notice its height varies, and focus.stet
     measures it. */
  :root:has(.dock) { scroll-padding-bottom: var(--room-for-controls) }
  :root:has(.notice) { scroll-padding-bottom: calc(var(--dock-height) + var(--scroll-gap)) }

  .page > header { gap: 0.15rem; height: auto; min-height: var(--header-height); padding-inline: 0.75rem }
  .page > header .words { display: none }

  /* The title wraps first, and the puzzle's name only if that isn't enough. */
  .page h1 { flex: 1; font-size: 1.05rem; line-height: 1.1 }
  .page #level { flex-shrink: 1; line-height: 1.1; white-space: normal }

  .page .play { display: flex; flex-direction: column; gap: 0.6rem; max-width: 40rem; padding: 0 0.75rem }
  .play :is(.stage, .side) { display: contents }
  .side > :is(.purse, .offer) { order: -2 }
  .side > .standing { order: -1 }
  .play .frame { order: -1; margin-inline: -0.75rem }

  /* The whole board fits above the dock, unless that would make its cells too small to tap. */
  .frame > .board { max-height: max(20rem, 100dvh - var(--room-round-board)) }

  /* There's no height to spare, so the standing goes in the corners beside the triangle's point. */
  .play .standing { height: 2.6rem; margin: -4.6rem -0.3rem 1.4rem; padding: 0; font-size: 0.8rem; line-height: 1.2; pointer-events: none }
  .standing :is(.retry, #reach) { max-width: 6.2rem }
  .standing button { min-height: 2.6rem; padding: 0 0.4rem; gap: 0.25rem; font-size: inherit; pointer-events: auto }

  .briefing p { font-size: 0.85rem }
  .play .offer { gap: 0.35rem; padding: 0 0.4rem; font-size: 0.85rem }
  .help .keyboard { display: none }
}

/* Small board: wherever one column draws it small. */
@media (width < 36rem) or ((width < 56rem) and (height < 50rem)) {
  .board .price { scale: 1.3 }
  .board .letter { font-size: 20px }
  .board .row-number { font-size: 16px }
  .board .weight { font-size: 17px }
}

/* Narrow: a phone that's held upright. */
@media (width < 36rem) {
  .page .picker { padding-inline: 0.75rem }
  .picker small { font-size: 0.7rem }
}

/* Narrowest: a touch screen's arrows are wider, and this has just enough room for both. */
@media (width < 22rem) {
  .page > header { padding-inline-end: 0.25rem }
  .page #level { padding-inline: 0.4rem }
}
