/* The desk that the book lies on: the masthead, the ribbons and the two columns. */
body { background: #17272b }

.desk {
  display: flex;
  flex-direction: column;
  height: 100dvh;
  min-height: 620px;
  background: radial-gradient(ellipse at 36% 45%, #30504f, #17272b 70%);
  color: var(--paper);
}

.masthead { display: flex; align-items: center; gap: 0.5rem 1.5rem; padding: 0.7rem 1.25rem 0.5rem }
.masthead h1 { margin: 0; color: var(--gold); font-size: 1.3rem; font-weight: 500; font-variant: small-caps; letter-spacing: 0.04em; white-space: nowrap }

.contents { display: flex; gap: 3px; margin-left: auto }

/* Each spread is a ribbon that hangs from the top of the page. */
.contents button {
  min-width: 2.3rem;
  padding: 0.25rem 0.5rem 0.6rem;
  border-radius: 0;
  background: #e9dab2;
  clip-path: polygon(0 0, 100% 0, 100% 100%, 50% 84%, 0 100%);
  color: var(--ink);
  font-size: 0.9rem;
  text-align: center;
  justify-content: center;
  outline-offset: -4px;
}

.contents button:hover { background: #fff6dc }
.contents button[aria-current] { background: #b8372d; color: #fff8e6 }
.contents button:disabled { background: #2d4446; color: #8fa5a3; opacity: 1 }

main {
  display: grid;
  grid-template-columns: minmax(0, 1fr) clamp(23rem, 31vw, 30rem);
  gap: 0.75rem;
  flex: 1;
  min-height: 0;
  padding: 0.25rem 1.25rem 1rem 0.75rem;
}

.theatre { display: flex; flex-direction: column; gap: 0.5rem; min-height: 0 }

.leaf {
  display: flex;
  flex-direction: column;
  min-height: 0;
  border-radius: 3px;
  background: var(--paper);
  box-shadow: inset 0 0 3rem rgb(160 120 50 / 0.18), 3px 3px 0 #cdb98b, 0 0.75rem 1.5rem rgb(0 0 0 / 0.5);
  color: var(--ink);
}
