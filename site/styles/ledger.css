/* The figures under the book. */
.ledger { display: grid; gap: 0.5rem; width: min(100%, 50rem); margin-inline: auto; padding-inline: 1rem }
.ledger dl { display: grid; grid-template-columns: 1.8fr 1fr 1fr 0.7fr; gap: 1.5rem; margin: 0 }
.ledger dt { color: var(--gold); font-size: 0.95rem; font-variant: small-caps; letter-spacing: 0.04em }
.ledger dd { margin: 0; font-size: 1.3rem; line-height: 1.15; white-space: nowrap }
.ledger .in-debt dd { color: #ffab9a }

/* The candle burns down with the builder's years. */
.candle { position: relative; width: var(--left); height: 7px; border-radius: 2px; background: #f3e6c4; transition: width 0.8s }
.ledger .candle { margin-top: 0.3rem }
.candle::after { content: ""; position: absolute; inset: -1px -12px auto auto; width: 9px; height: 9px; border-radius: 50% 0 50% 50%; background: #ffc34d; box-shadow: 0 0 10px 2px #ff9d2e; rotate: 25deg }
.candle.out::after { content: none }

.duties { display: flex; flex-wrap: wrap; align-content: start; gap: 0.3rem 0.4rem; min-height: 3.9rem; margin: 0; padding: 0; list-style: none }
.duties li { display: flex; align-items: center; gap: 0.4rem; margin: 0; padding: 0.2rem 0.6rem 0.2rem 0.4rem; border-radius: 3px; background: var(--paper); color: var(--ink); font-size: 0.92rem; line-height: 1.3 }
.duties .arms { width: 1.1rem }

.news { display: grid; place-items: center; min-height: 2.7rem; max-width: 48rem; margin: 0 auto; font-size: 1.05rem; font-style: italic; line-height: 1.25; text-align: center; text-wrap: balance }
