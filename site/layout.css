/* How a climb is fitted to its window. The sheets in src/ are for a large one, and every change to
   them is here. A window's size gives it just one of these layouts:

                    | under 340 wide | under 568 | up to 680 | wider
     over 420 high  | zoomed phone   | upright phone         | large
     up to 420 high | half a phone               | phone on its side

   The hint's place and size also go by the pointer, so they're chosen separately, at the end. */

/* The size of the largest touch buttons. Four of them share the window's width. */
:root { --pad-button: clamp(44px, 25vw - 8px, 72px) }

/* An upright phone has the figures in a row of their own. */
@media (340px <= width <= 680px) and (height > 420px) {
  .hud header { grid-template: "storey buttons" "figures figures" / 1fr auto }
  .hud h1 { font-size: 1.3rem }
  .hud .figures { justify-content: space-between; gap: 0 0.5rem }
  .hud .gauge { width: 3.6rem }
}

/* A phone with its page zoom turned up has the same rows, with smaller words. */
@media (width < 340px) and (height > 420px) {
  .hud header {
    grid-template: "storey buttons" "figures figures" / 1fr auto;
    gap: 0 0.3rem;
    padding: 0.3rem 0.5rem;
  }

  .hud h1 { font-size: clamp(0.85rem, 6.5vw, 1.15rem) }
  .hud .eyebrow { font-size: 0.7rem; letter-spacing: 0.05em }
  .hud .figures { justify-content: space-between; gap: 0 0.5rem; font-size: 0.85rem }
  .hud .gauge { width: 2rem }
}

/* A phone on its side has one short row, since the top of an updraught has to show. */
@media (width >= 568px) and (height <= 420px) {
  .hud header { gap: 0.6rem; padding-block: 0.3rem }
  .hud header::after { height: 0.6rem }
  .hud h1 { font-size: 1.15rem; white-space: nowrap }

  @media (width <= 680px) {
    .hud .figures { justify-content: space-between; gap: 0 0.5rem }
    .hud .gauge { width: 3.6rem }
  }
}

/* Half a phone has two short rows beside the buttons. Its touch buttons leave room for the hint. */
@media (width < 568px) and (height <= 420px) {
  :root { --pad-button: 52px }

  .hud header {
    grid-template: "storey buttons" "figures buttons" / 1fr auto;
    gap: 0 0.3rem;
    padding: 0.3rem 0.5rem;
  }

  .hud header::after { height: 0.6rem }
  .hud .storey { display: flex; flex-wrap: wrap; align-items: baseline; gap: 0 0.6rem }
  .hud h1 { font-size: clamp(0.85rem, 6.5vw, 1.15rem); white-space: nowrap }
  .hud .eyebrow { font-size: 0.7rem; letter-spacing: 0.05em }
  .hud .figures { justify-content: space-between; gap: 0 0.5rem; font-size: 0.85rem }
  .hud .gauge { width: 2rem }
}

/* The hint is at the bottom, but on a touch screen the pad takes the corners there. So it gets one
   of these two places. */
@media (pointer: coarse) {
  /* Between the corners. The steering is the wider one, and reaches 164 of pad.css's units from
     the edge, where a button is 72. So 2.36 buttons is that and about 6 units to spare. */
  @media (orientation: landscape) and ((width >= 568px) or (height < 380px)) {
    .hud .hints { margin-inline: calc(2.36 * var(--pad-button)) }
  }

  /* Under the header, where that would be too narrow. */
  @media (orientation: portrait) or ((width < 568px) and (height >= 380px)) {
    .hud .hints { margin-top: 0.7rem; margin-inline: min(1rem, 4vw) }
  }
}

/* The hint gets one of two sizes. It's small wherever a full-sized one could reach her. */
@media (width < 320px) or (height <= 480px) or ((width <= 680px) and (orientation: landscape)) {
  .hud .hints { margin-bottom: 0.4rem }
  .hud .hint { gap: 0.5rem; min-height: 0; padding: 0.35rem 0.6rem; font-size: 0.8rem; line-height: 1.25 }
}

/* Anywhere else it's full-sized, with words a little smaller for touch or a narrow window. */
@media (width >= 320px) and (height > 480px) and ((width > 680px) or (orientation: portrait)) {
  @media (pointer: coarse) {
    .hud .hints { margin-bottom: 0.8rem }
    .hud .hint { font-size: 0.85rem }
  }

  @media (not (pointer: coarse)) and (width <= 680px) {
    .hud .hint { font-size: 0.9rem }
  }
}
