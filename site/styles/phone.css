/* The whole layout for a small screen. It overrides the other sheets, so it's imported last.

   There's one column, and these come in order down it:
     the pop-up    pinned if the phone is upright, and then --pinned-stage high
     the figures   pinned under that, and --figures high
     the news      pinned under those
     the duties    which scroll
     the leaf      which scrolls
   The title page and the tour have no ledger, and so no figures or news. The scroll padding keeps
   whatever is scrolled into view clear of all that's pinned. */

@media (max-width: 860px) {
  html {
    /* The stage's height, in the units of popup.css. It's a little more than --scene-height, so
       that on a life's spread the book is as wide as the screen. */
    --stage-height: 680;
    --pinned-stage: 0px;
    --figures: 3.6rem;

    /* The longest news takes five lines. */
    --longest-news: 6rem;
  }

  html:has(.ledger) { scroll-padding-top: calc(var(--pinned-stage) + var(--figures) + var(--longest-news)) }

  .desk { height: auto; min-height: 100dvh }
  .masthead { flex-direction: column; padding-inline: 0.6rem }
  .contents { max-width: 100%; margin: 0 }
  .contents button { min-width: min(2rem, 8vw); padding-inline: min(0.35rem, 1.3vw) }
  main { display: flex; flex-direction: column; padding: 0 0.6rem 1rem }
  .theatre, .ledger { display: contents }
  .stage { flex: none; aspect-ratio: var(--scene-width) / var(--stage-height); margin-inline: -0.6rem }

  .ledger dl, .news { position: sticky; z-index: 1; margin: -0.75rem -0.6rem 0; padding-inline: min(0.9rem, 3vw); background: var(--backdrop) }
  .ledger dl { top: var(--pinned-stage); grid-template-columns: repeat(4, auto); gap: 0.4rem; height: var(--figures) }
  .ledger dt { font-size: min(0.95rem, 3.8vw) }
  .ledger dd { font-size: min(1.02rem, 4.4vw) }
  .news { top: calc(var(--pinned-stage) + var(--figures)); order: 1; min-height: 0; max-width: none; padding-bottom: 0.3rem; font-size: min(0.95rem, 4.4vw) }
  .duties { order: 1; min-height: 0; padding-inline: 0.3rem }
  .duties:not(:has(li)) { display: none }
  .leaf { order: 2 }
}

/* On an upright phone the pop-up stays in view, so that the reader sees each part go up. */
@media (max-width: 860px) and (orientation: portrait) {
  .stage { position: sticky; top: 0; z-index: 1; background: var(--backdrop) }

  /* With no ledger only the stage is pinned. Its shape makes it about 63vw high, and the rest is a gap. */
  html { scroll-padding-top: 66vw }

  /* With a ledger it shrinks on a short phone, though never below a quarter of the screen. */
  html:has(.ledger) {
    --full-stage: calc(100vw * var(--stage-height) / var(--scene-width));

    /* This is room for the figures, the longest news and about 19rem of the leaf. */
    --under-stage: 29rem;
    --pinned-stage: min(var(--full-stage), max(25svh, 100svh - var(--under-stage)));
  }

  main:has(.ledger) .stage { height: var(--pinned-stage); aspect-ratio: auto }
}

/* A wide phone on its side has the two columns, and the left one stays in view. It leaves 3.5rem
   for the masthead. */
@media (min-width: 861px) and (max-height: 500px) {
  .theatre:has(.ledger) { position: sticky; top: 0; height: calc(100svh - 3.5rem) }
  .theatre .duties { min-height: 0 }
}
