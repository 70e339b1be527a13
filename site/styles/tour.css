/* The last spread. */
.spread-8 { --zenith: #2c74c4; --horizon: #e3f3f7; --meadow: #9fcb74 }
.stage.spread-8 { border-radius: 3px }

/* The flap that folds out in front makes the scene taller. */
.spread-8 .camera { --scene-height: 720 }
.spread-8 .spread { translate: 0 calc(-12 * var(--u)) }
.drawing .strip { stroke: rgb(255 255 255 / 0.12); stroke-width: 2 }

.paving { fill: #dccfb2 }
.paving.worn { fill: #c6b592 }

.cut-out.faded { filter: saturate(0.25) contrast(0.4) brightness(1.5) sepia(0.25) }
.cut-out.folded { scale: 1 0.14 }
.site:has(.lit) .part:not(.lit) { filter: brightness(0.82) saturate(0.75) }

/* At its own stop a site comes in front of its neighbors, whose doves and signs might hide a gargoyle. */
.spread:has(.faded) .site:not(.faded) { z-index: calc(var(--depth) + 100) }

.aside { display: flex; flex-wrap: wrap; justify-content: center; align-items: center; gap: 0.4rem 1.25rem; text-align: center }
.aside p { margin: 0; font-style: italic }
.aside button { border: 1px solid var(--gold); background: none; color: var(--gold); font-size: 0.95rem }

.register { --background: var(--paper); --card: var(--paper); --row-background: var(--paper); --border: var(--rule); width: min(66rem, 94vw); max-width: none; background: var(--paper); color: var(--ink) }
.register > header { display: flex; justify-content: space-between; align-items: center; gap: 1rem }
.register > header button { border: 1px solid #b49c6a; background: #fffaf0 }
.register h2 { margin: 0; font-size: 1.5rem; font-weight: 500 }
.register .parts-table { max-height: 70dvh }

/* Each column takes the room that its words need, and they wrap when there isn't enough. */
.register .parts-table table { table-layout: auto; min-width: 0 }
.register .parts-table td { white-space: normal }
.register .parts-table th:last-child { padding-right: 6px }

.legend { display: grid; gap: 0.35rem; padding: 0; list-style: none }
.legend li { display: flex; align-items: center; gap: 0.6rem; margin: 0; line-height: 1.15 }
.legend div { display: grid }
.legend .portrait { width: 2.6rem }

.account { display: grid; gap: 0.1rem; margin-inline: -0.5rem; padding: 0.3rem 0.5rem 0.3rem 0.7rem; border-left: 0.45rem solid var(--shade); line-height: 1.3 }
.account.lit { background: #fffaee }
.account.lost { border-left-style: double }
.account.lost h3 { color: var(--faded-ink) }
.account h3 { font-size: 1.05rem }
.account .plaque { color: var(--rubric) }
.account p, .remark { overflow-wrap: anywhere }
.remark { font-style: italic; line-height: 1.3 }

.verdict { padding-bottom: 0.7rem; border-bottom: 1px solid var(--rule); text-align: center }
.verdict h3 { font-size: 1.5rem; font-weight: 500 }
.stars { color: #b8862a; font-size: 2rem; line-height: 1.1 }

@media (prefers-reduced-motion: no-preference) {
  .camera { transition: translate 0.9s ease-in-out, scale 0.9s ease-in-out }
  .cut-out.guide { transition: left 0.9s ease-in-out, bottom 0.9s ease-in-out, translate 0.6s ease-out }
  .flap { animation: fold-out 0.7s 0.45s ease-in-out backwards }
}

@keyframes fold-out {
  from { scale: 1 -1; opacity: 0 }
  10% { opacity: 1 }
}
