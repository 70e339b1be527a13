/* Letters, and the writing of them. */
.wax {
  display: inline-grid;
  flex: none;
  place-items: center;
  width: 2em;
  height: 2em;
  border-radius: 48% 54% 46% 52%;
  background: radial-gradient(circle, #b8372d 52%, #7d1f19 56%, #b0332a 66%);
  box-shadow: 0 1px 2px rgb(0 0 0 / 0.4);
  color: #f7cdbb;
  font-style: normal;
  font-weight: 700;
  line-height: 1;
}

.duties .wax { font-size: 0.62rem }

.envelope, .letter { border: 1px solid var(--rule); background: #fffcf2; box-shadow: 0 3px 8px rgb(80 50 10 / 0.25) }

.envelope {
  display: grid;
  justify-content: center;
  justify-items: center;
  gap: 0.5rem;
  width: 78%;
  margin: 0.4rem auto;
  padding: 2.4rem 0 0.9rem;
  background: conic-gradient(from -68deg at 50% 48%, #f0e2bd 136deg, #fffcf2 0);
  color: var(--rubric);
  font-style: italic;
  rotate: -2deg;
  cursor: pointer;
}

.envelope .wax { font-size: 1.6rem; transition: scale 0.2s }
.envelope:hover .wax { scale: 1.12 }

.letter { margin: 0.3rem 0; padding: 0.9rem 1.1rem 0.6rem; rotate: 0.7deg; transform-origin: top }
.letter blockquote { display: grid; gap: 0.4rem; margin: 0; padding: 0; border: 0; color: inherit; font-style: italic; overflow-wrap: anywhere }
.letter .instruction { font-size: 1.25rem; line-height: 1.25 }
.letter figcaption { display: flex; justify-content: end; align-items: center; gap: 0.5rem; margin-top: 0.3rem; color: var(--faded-ink); font-size: 0.9rem }

.instructions { display: grid; gap: 0.3rem; margin: 0; padding: 0; border: 0 }
.instructions legend { margin-bottom: 0.4rem; padding: 0; font-size: 1.05rem; font-weight: 600 }
.instructions .choice { display: flex; align-items: center; gap: 0.6rem; padding-block: 0.4rem; font-size: 1rem; font-style: italic; font-weight: 400; line-height: 1.25 }
.instructions .choice:has(:checked) { border-color: var(--rubric); box-shadow: 0 0 0 1px var(--rubric) }
.postscript-field { font-size: 0.95rem; font-weight: 400 }

@media (prefers-reduced-motion: no-preference) {
  .letter { animation: open-letter 0.5s ease-out }
}

@keyframes open-letter { from { transform: perspective(40rem) rotateX(-80deg) } }

.lodge-rules { display: grid; gap: 0.3rem; padding-bottom: 0.8rem; font-size: 0.92rem; line-height: 1.25 }
.lodge-rules h3 { color: var(--rubric); font-size: 1rem; font-weight: 400; font-variant: small-caps }
.lodge-rules ul { display: grid; gap: 0.3rem; padding-left: 1rem }
.lodge-rules li { margin: 0 }
