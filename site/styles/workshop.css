/* Choosing a site, and a job for it. */
.sites { display: grid; grid-template-columns: repeat(4, auto); gap: 3px; border: 0; box-shadow: none; overflow: visible }

.sites [role="tab"] {
  display: grid;
  justify-content: center;
  justify-items: center;
  gap: 2px;
  height: auto;
  min-height: 2.5rem;
  margin: 0;
  padding: 0.25rem 0.2rem;
  border: 1px solid var(--rule);
  border-radius: 3px;
  background: #efe2c0;
  box-shadow: none;
  color: var(--ink);
  font-size: 0.85rem;
  font-weight: 400;
  line-height: 1.1;
  text-align: center;
  white-space: normal;
}

.sites [role="tab"][aria-selected="true"] { border-color: var(--rubric); background: var(--rubric); color: #fff8e6 }

/* The blocks of a tall site with buttresses are squeezed, so that its tab still fits on a phone. */
.courses { display: flex; gap: 2px; max-width: min(70px, 16vw); height: 9px }
.courses i { width: 10px; background: var(--stone); box-shadow: inset 0 0 0 1px rgb(40 25 10 / 0.55) }
.courses .footing { margin-top: 4px }
.courses .crown { border-radius: 50% 50% 0 0 / 100% 100% 0 0 }
.courses .buttress { width: 6px; border-radius: 0 100% 0 0 }
.courses .unfinished { background: repeating-linear-gradient(45deg, var(--stone) 0 2px, #45301f 2px 3px) }

.site-panel { display: grid; gap: 0.35rem; margin: 0; padding: 0 }
.site-panel h3 { font-size: 1.05rem }
.footnote { color: var(--faded-ink); font-size: 0.87rem; font-style: italic; line-height: 1.25 }

.supports { display: grid; gap: 2px; padding: 0 0 0.3rem; list-style: none; font-size: 0.9rem }
.supports li { display: flex; align-items: center; gap: 0.5rem; margin: 0; padding-left: 0.4rem; border-left: 0.55rem solid var(--shade); line-height: 1.25 }
.supports small { display: inline-block }
.supports :is(.load, .help) { margin-left: auto; white-space: nowrap }
.gauge { flex: none; width: 2.2rem; height: 0.5rem; border: 1px solid var(--faded-ink); background: linear-gradient(90deg, var(--rubric) var(--used), #fffaee 0) }

.offer { grid-template-columns: 2.4rem 1fr auto; align-items: baseline; gap: 0 0.55rem; padding: 0.35rem 0.6rem 0.35rem 0.4rem; line-height: 1.25 }
.offer .thumbnail { grid-row: span 2; align-self: center; width: 100%; overflow: hidden }
.offer .price { font-size: 0.92rem; text-align: right }
.offer .terms { display: grid; grid-column: 2 / -1; grid-template-columns: 1fr auto; gap: 0 0.25rem }
.offer .in-debt { color: var(--rubric) }
.offer .omens { display: flex; flex-wrap: wrap; grid-column: 1 / -1; gap: 0 0.25rem }
.offer .taste { color: var(--rubric); font-style: italic; font-weight: 400 }
.leaf .omen { margin-top: 0.15rem; padding: 0.05rem 0.4rem; border-radius: 3px; background: #f3dfa6; color: #5b430c; font-size: 0.82rem }
.leaf .omen.good { background: #d9e8c2; color: #2b4d1c }
.leaf .omen.bad { background: #f6d5c9; color: #7f2219 }
.offer:disabled { border-style: dashed; background: none; box-shadow: none; color: var(--faded-ink); opacity: 1; cursor: not-allowed }
.offer .loss { grid-column: 1 / -1; font-style: italic }
.offer:disabled .thumbnail { opacity: 0.45; filter: grayscale(1) }

/* The tour's button grows upward to hold its omens, and "Take back" stays where it was. */
.stacked .omens { display: grid }
.stacked .omen:last-child { margin-bottom: 0.3rem }
.leaf > footer:has(.omen) { align-items: end }
.leaf > footer .main:has(.omen) { padding: 0.3rem 0.3rem 0 }
