@import "stet/look";
@import "./styles/stone.css";
@import "./styles/popup.css";
@import "./styles/leaf.css";
@import "./styles/ledger.css";
@import "./styles/letter.css";
@import "./styles/workshop.css";
@import "./styles/tour.css";

@palette { color: #9c2f27; gray: warm }

:root {
  --font-sans: "Iowan Old Style", "Palatino Linotype", Palatino, "Book Antiqua", Georgia, "Liberation Serif", serif;
  --font-heading: var(--font-sans);
  --font-size: 16.5px;
  --radius: 4px;
  --ink: #38271a;
  --faded-ink: #6b553c;
  --paper: #f8efd8;
  --rule: #d6c296;
  --rubric: #9c2f27;
  --gold: #e7bf62;
  --backdrop: #1d3335;
}

body { background: #17272b }

.desk {
  display: flex;
  flex-direction: column;
  height: 100dvh;
  min-height: 620px;
  background: radial-gradient(ellipse at 36% 45%, #30504f, #17272b 70%);
  color: var(--paper);
}

.masthead { display: flex; align-items: center; gap: 0.5rem 1.5rem; padding: 0.7rem 1.25rem 0.5rem }
.masthead h1 { margin: 0; color: var(--gold); font-size: 1.3rem; font-weight: 500; font-variant: small-caps; letter-spacing: 0.04em; white-space: nowrap }

.contents { display: flex; gap: 3px; margin-left: auto }

/* Each spread is a ribbon that hangs from the top of the page. */
.contents button {
  min-width: 2.3rem;
  padding: 0.25rem 0.5rem 0.6rem;
  border-radius: 0;
  background: #e9dab2;
  clip-path: polygon(0 0, 100% 0, 100% 100%, 50% 84%, 0 100%);
  color: var(--ink);
  font-size: 0.9rem;
  text-align: center;
  justify-content: center;
  outline-offset: -4px;
}

.contents button:hover { background: #fff6dc }
.contents button[aria-current] { background: #b8372d; color: #fff8e6 }
.contents button:disabled { background: #2d4446; color: #8fa5a3; opacity: 1 }

main {
  display: grid;
  grid-template-columns: minmax(0, 1fr) clamp(23rem, 31vw, 30rem);
  gap: 0.75rem;
  flex: 1;
  min-height: 0;
  padding: 0.25rem 1.25rem 1rem 0.75rem;
}

.theatre { display: flex; flex-direction: column; gap: 0.5rem; min-height: 0 }

.leaf {
  display: flex;
  flex-direction: column;
  min-height: 0;
  border-radius: 3px;
  background: var(--paper);
  box-shadow: inset 0 0 3rem rgb(160 120 50 / 0.18), 3px 3px 0 #cdb98b, 0 0.75rem 1.5rem rgb(0 0 0 / 0.5);
  color: var(--ink);
}

@media (max-width: 860px) {
  .desk { height: auto; min-height: 100dvh }
  .masthead { flex-direction: column; padding-inline: 0.6rem }
  .contents { max-width: 100%; margin: 0 }
  .contents button { min-width: min(2rem, 8vw); padding-inline: min(0.35rem, 1.3vw) }
  main { display: flex; flex-direction: column; padding: 0 0.6rem 1rem }
  .theatre { display: contents }
  .stage { flex: none; aspect-ratio: 1075 / 680; margin-inline: -0.6rem }
  .leaf { order: 2 }
}

/* On a phone the pop-up stays in view, so that the reader sees each part go up. */
@media (max-width: 860px) and (orientation: portrait) {
  html { scroll-padding-top: 66vw }
  .stage { position: sticky; top: 0; z-index: 1; background: var(--backdrop) }

  /* It shrinks on a short phone, where the ledger would otherwise leave no room for the leaf. */
  html:has(.ledger) { --pinned-stage: min(100vw * 680 / 1075, max(25svh, 100svh - 29rem)) }
  main:has(.ledger) .stage { height: var(--pinned-stage); aspect-ratio: auto }
}

/* A wide phone on its side has the two columns, and the left one stays in view. */
@media (min-width: 861px) and (max-height: 500px) {
  .theatre:has(.ledger) { position: sticky; top: 0; height: calc(100svh - 3.5rem) }
  .theatre .duties { min-height: 0 }
}
