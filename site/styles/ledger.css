/* The figures under the book. */
.ledger { display: grid; gap: 0.5rem; width: min(100%, 50rem); margin-inline: auto; padding-inline: 1rem }
.ledger dl { display: grid; grid-template-columns: 1.8fr 1fr 1fr 0.7fr; gap: 1.5rem; margin: 0 }
.ledger dt { color: var(--gold); font-size: 0.95rem; font-variant: small-caps; letter-spacing: 0.04em }
.ledger dd { margin: 0; font-size: 1.3rem; line-height: 1.15; white-space: nowrap }
.ledger .in-debt dd { color: #ffab9a }

/* The candle burns down with the builder's years. */
.candle { position: relative; width: var(--left); height: 7px; border-radius: 2px; background: #f3e6c4; transition: width 0.8s }
.ledger .candle { margin-top: 0.3rem }
.candle::after { content: ""; position: absolute; inset: -1px -12px auto auto; width: 9px; height: 9px; border-radius: 50% 0 50% 50%; background: #ffc34d; box-shadow: 0 0 10px 2px #ff9d2e; rotate: 25deg }
.candle.out::after { content: none }

.duties { display: flex; flex-wrap: wrap; align-content: start; gap: 0.3rem 0.4rem; min-height: 3.9rem; margin: 0; padding: 0; list-style: none }
.duties li { display: flex; align-items: center; gap: 0.4rem; margin: 0; padding: 0.2rem 0.6rem 0.2rem 0.4rem; border-radius: 3px; background: var(--paper); color: var(--ink); font-size: 0.92rem; line-height: 1.3 }
.duties .arms { width: 1.1rem }

.news { display: grid; place-items: center; min-height: 2.7rem; max-width: 48rem; margin: 0 auto; font-size: 1.05rem; font-style: italic; line-height: 1.25; text-align: center; text-wrap: balance }

/* On a phone the figures and the news are pinned under the pop-up, and the duties scroll with the
   leaf. Whatever is scrolled into view clears five lines of news. */
@media (max-width: 860px) {
  html { --pinned-stage: 0px; --figures: 3.6rem }
  html:has(.ledger) { scroll-padding-top: calc(var(--pinned-stage) + var(--figures) + 6rem) }
  .ledger { display: contents }
  .ledger dl, .news { position: sticky; z-index: 1; margin: -0.75rem -0.6rem 0; padding-inline: min(0.9rem, 3vw); background: var(--backdrop) }
  .ledger dl { top: var(--pinned-stage); grid-template-columns: repeat(4, auto); gap: 0.4rem; height: var(--figures) }
  .ledger dt { font-size: min(0.95rem, 3.8vw) }
  .ledger dd { font-size: min(1.02rem, 4.4vw) }
  .news { top: calc(var(--pinned-stage) + var(--figures)); order: 1; min-height: 0; max-width: none; padding-bottom: 0.3rem; font-size: min(0.95rem, 4.4vw) }
  .duties { order: 1; min-height: 0; padding-inline: 0.3rem }
  .duties:not(:has(li)) { display: none }
}
