/* The leaf beside the book, which has the story and the choices. */
.leaf h2, .leaf h3, .leaf p, .leaf dl, .leaf ol, .leaf ul { margin: 0 }
.leaf h2 { font-size: 1.6rem; font-weight: 500; line-height: 1.1; letter-spacing: 0 }
.leaf h3 { font-size: 1.15rem; font-weight: 600 }
.leaf small { color: var(--faded-ink); font-size: 0.87rem; line-height: 1.25 }
.kicker { color: var(--rubric); font-size: 0.95rem; font-variant: small-caps; letter-spacing: 0.04em }

.passage {
  display: flex;
  flex: 1;
  flex-direction: column;
  gap: 0.8rem;
  padding: 0.9rem 1.25rem;
  overflow-y: auto;
  line-height: 1.4;
  outline: none;
  scrollbar-width: thin;
}

.passage > * { flex: none }
#passage-start { position: absolute }
.opening { display: flow-root }
.opening::first-letter { float: left; padding: 0.2rem 0.35rem 0 0; color: var(--rubric); font-size: 3.1em; line-height: 0.8 }

.leaf > footer { display: flex; gap: 0.5rem; margin: 0 1.25rem; padding: 0.75rem 0 0.9rem; border-top: 3px double var(--rule) }
.leaf > footer button { height: auto; min-height: 2.6rem; font-size: 1rem; white-space: normal }
.leaf > footer .primary, .leaf > footer .main { flex: 1 }
.leaf > footer button:not(.primary) { border: 1px solid #b49c6a; background: #fffaf0; color: var(--ink) }

.stacked { display: grid; line-height: 1.1 }

.nameplate small { display: block; margin-top: 0.15rem; line-height: 1.15 }
.nameplate { display: flex; align-items: center; gap: 0.8rem; margin: 0 1.25rem; padding: 0.9rem 0 0.7rem; border-bottom: 3px double var(--rule) }
.drawing.portrait { flex: none; width: 3.6rem; border: 2px solid #b8862a; border-radius: 50%; background: var(--stone); overflow: hidden; stroke-width: 0.7 }

.title-page { justify-content: safe center; gap: 1.1rem; padding: 1.5rem 1.75rem; font-size: 1.08rem }
.title-page .kicker, .title-page h2 { text-align: center }
.title-page h2 { font-size: 2.2rem; text-wrap: balance }
.gallery { display: flex; gap: 0.25rem }
.gallery .portrait { flex: 1; width: 0 }
.how-to { display: grid; gap: 0.4rem; padding-left: 1.6rem; list-style: lower-roman }
.how-to ::marker { color: var(--rubric) }

.character { display: grid; grid-template-columns: auto 1fr; gap: 0.4rem 0.8rem; font-size: 0.95rem; line-height: 1.3 }
.character dt { color: var(--rubric); font-size: inherit; font-weight: 400; font-variant: small-caps }
.character dd { margin: 0 }

.patron h3 { font-size: 1.35rem; font-weight: 500 }
.patron { display: flex; align-items: center; gap: 0.8rem }
.caller-portrait { flex: none; width: 5.2rem }
.arms { flex: none }
.reckoning { color: var(--faded-ink) }
.warning { padding: 0.25rem 0.6rem; border-radius: 3px; background: #f6d5c9; color: #7f2219; font-size: 0.92rem; line-height: 1.25 }
.speech { margin: 0; padding: 0; border: 0; color: inherit; font-size: 1.15rem; font-style: italic }

.choice {
  display: grid;
  justify-content: stretch;
  gap: 0.1rem;
  width: 100%;
  padding: 0.55rem 0.75rem;
  border: 1px solid var(--rule);
  border-radius: 4px;
  background: #fffaee;
  box-shadow: 0 1px 0 var(--rule);
  color: var(--ink);
  text-align: left;
  white-space: normal;
  cursor: pointer;
}

.choice:hover:not(:disabled) { border-color: var(--rubric); background: #fff }

/* On a short screen an audience closes up, so that its last answer isn't out of sight. */
@media (min-width: 861px) and (max-height: 860px) {
  .passage:has(.patron) { gap: 0.4rem; padding-block: 0.5rem }
  .passage:has(.patron) .choice { padding-block: 0.35rem }
  .caller-portrait { width: 2.8rem }
  .speech { font-size: 1.05rem; line-height: 1.3 }
}

.chronicle { display: grid; gap: 0.3rem; padding: 0; list-style: none; font-size: 0.95rem; line-height: 1.3 }
.chronicle li { display: flex; gap: 0.7rem; margin: 0 }
.chronicle time { color: var(--rubric) }
