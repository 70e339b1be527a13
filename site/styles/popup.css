/* The book is laid out in units of --u, on pages that are 1000 by 440, and then tipped back. */
.stage {
  container-type: size;
  position: relative;
  flex: 1;
  overflow: hidden;
  mask-image: linear-gradient(90deg, #0000, #000 1.5% 98.5%, #0000), linear-gradient(#0000, #000 1.5% 97%, #0000);
  mask-composite: intersect;
  user-select: none;
}

.camera {
  --u: min(100cqw / 1075, 100cqh / 640);
  --tilt: 62deg;
  position: absolute;
  left: calc(50% - 500 * var(--u));
  bottom: calc(50% - 280 * var(--u));
  width: calc(1000 * var(--u));
  height: calc(440 * var(--u));
  perspective: calc(2600 * var(--u));
  perspective-origin: 50% 30%;
  translate: calc(var(--aim-x) * var(--zoom) * -1 * var(--u)) calc((var(--aim-y) * var(--zoom) - 280) * var(--u));
  scale: var(--zoom);
  transform-origin: 50% 100%;
}

.book {
  position: absolute;
  inset: 0;
  transform: rotateX(var(--tilt)) rotateZ(calc(var(--lean) * -0.45));
  transform-origin: 50% 100%;
  transform-style: preserve-3d;
  transition: transform 0.6s ease-out;
}

.book > * { position: absolute }
.pages { inset: 0; width: 100%; height: 100%; overflow: visible }

/* The boards lie under a thickness of leaves. */
.binding {
  inset: calc(-10 * var(--u)) calc(-18 * var(--u)) calc(-16 * var(--u));
  border-radius: calc(10 * var(--u));
  background: #7d2620;
  box-shadow: inset 0 0 0 calc(3 * var(--u)) #5c1a16, 0 calc(14 * var(--u)) 0 #4a1411, 0 calc(30 * var(--u)) calc(40 * var(--u)) rgb(0 0 0 / 0.6);
  transform: translateZ(calc(-16 * var(--u)));
  transform-style: preserve-3d;
}

.binding::after {
  content: "";
  position: absolute;
  inset: auto calc(16 * var(--u)) calc(14 * var(--u));
  height: calc(16 * var(--u));
  background: linear-gradient(90deg, #0000 48%, #0006 50%, #0000 52%), repeating-linear-gradient(#efe2c2 0 2px, #bfa97c 2px 3px);
  transform: rotateX(-90deg);
  transform-origin: bottom;
}

.gutter {
  inset: 0;
  background: linear-gradient(90deg, #5a3c1422, #0000 6% 43%, #4a2c0a40 50%, #fff3 50.2%, #0000 55% 94%, #5a3c1422);
  transform: translateZ(0.1px);
  pointer-events: none;
}

.turning-leaf { display: none }

/* Browsers blur what's in perspective, so each piece is drawn at twice its size and scaled down. */
.cut-out {
  left: calc((var(--x) - var(--width)) * var(--u));
  top: calc((var(--depth) - 2 * var(--height)) * var(--u));
  width: calc(2 * var(--width) * var(--u));
  height: calc(2 * var(--height) * var(--u));
  transform: rotateX(calc(var(--tilt) * -1)) scale(0.5);
  will-change: transform;
  transform-origin: bottom;
  pointer-events: none;
}

/* The pale edge is the margin that the scissors left. */
.cut-out > svg {
  --edge: #fffaf0;
  --margin: calc(3 * var(--u));
  display: block;
  width: 100%;
  height: 100%;
  filter: drop-shadow(var(--margin) 0 0 var(--edge))
    drop-shadow(calc(-1 * var(--margin)) calc(-1 * var(--margin)) 0 var(--edge))
    drop-shadow(calc(2 * var(--margin)) 0 var(--margin) rgb(30 20 10 / 0.35));
}

.pages .paper { fill: #f5ebd0 }
.pages .meadow { fill: var(--meadow) }
.pages .river { fill: none; stroke: #8cc0d6; stroke-width: 26 }
.pages .road { fill: none; stroke: #ead9ac; stroke-width: 22 }
.pages .tuft { fill: none; stroke: rgb(60 90 40 / 0.4); stroke-width: 1.6 }
.footprint rect { fill: #eadcb4; stroke: #7a5a34; stroke-width: 2; stroke-dasharray: 8 6 }
.footprint text { fill: #6b4e2a; font-size: 17px; font-style: italic; text-anchor: middle; pointer-events: none }
.footprint .shadow { fill: rgb(40 40 20 / 0.2) }

.drawing .sky { stroke: none; fill: color-mix(in oklab, var(--zenith) var(--share), var(--horizon)) }
.drawing .band-0 { --share: 100% }
.drawing .band-1 { --share: 68% }
.drawing .band-2 { --share: 38% }
.drawing .band-3 { --share: 10% }
.drawing .star { fill: #f6d97c; stroke: none }
.drawing .sun { fill: #f7cd55; stroke: #c98f25 }
.drawing .cloud { fill: #fffaf0; stroke: none; opacity: 0.92 }
.drawing .far-hill { fill: color-mix(in oklab, var(--meadow) 55%, var(--zenith)); stroke: none }
.drawing .near-hill { fill: color-mix(in oklab, var(--meadow) 80%, #3f6b3a); stroke: none }
.drawing .tiles { fill: #b9573b }
.drawing .thatch { fill: #cfa856 }
.drawing .features { stroke-width: 2; stroke-linecap: round }
.drawing .compasses { fill: none; stroke: #b8862a; stroke-width: 2.4 }

/* The seven lives run from dawn to dusk. */
.stage { --zenith: #2f5f9e; --horizon: #cfe6ee; --meadow: #aec47c }
.spread-1 { --zenith: #5b5f9f; --horizon: #fbd3b0; --meadow: #b9cb8a }
.spread-2 { --zenith: #4f88bd; --horizon: #f6ecc8; --meadow: #b3cf84 }
.spread-3 { --zenith: #3573b5; --horizon: #d3ecf3; --meadow: #a5c677 }
.spread-4 { --zenith: #47586c; --horizon: #d5d8cf; --meadow: #a7b588 }
.spread-5 { --zenith: #2f7d8c; --horizon: #e9edcb; --meadow: #c4c478 }
.spread-6 { --zenith: #7a5a8e; --horizon: #fbd99a; --meadow: #cfbd74 }
.spread-7 { --zenith: #3a3470; --horizon: #f7ab78; --meadow: #b5b072 }

@media (prefers-reduced-motion: no-preference) {
  .turning-leaf {
    display: block;
    inset: 0 0 0 50%;
    background: linear-gradient(90deg, #d9c9a0, #f5ebd0 20%);
    transform-origin: left;
    pointer-events: none;
    animation: turn-leaf 0.7s ease-in-out both;
  }

  /* The far pieces rise first, once the leaf has gone over. */
  .cut-out { animation: pop-up 0.7s cubic-bezier(0.3, 1.35, 0.5, 1) calc(0.45s + var(--depth) * 1.3ms) backwards }
  .cut-out.caller { animation-delay: 0.2s }
}

@keyframes turn-leaf {
  from { transform: translateZ(1px) rotateY(0) }
  85% { opacity: 1 }
  to { transform: translateZ(1px) rotateY(-180deg); opacity: 0 }
}

@keyframes pop-up {
  from { transform: rotateX(-1deg) scale(0.5, 0) }
}

.pickable .part { pointer-events: auto }
.pickable .part, .pickable .footprint rect { cursor: pointer }
.footprint .shadow { pointer-events: none }
.pickable .footprint:hover rect { fill: #fff4d0 }
.stage .footprint.marked rect { fill: #ffe59a; stroke: var(--rubric); stroke-width: 3 }
.cut-out.marked > svg { --edge: #ffd34e }
.ghost-part { opacity: 0.5 }
.plumb-bob { fill: var(--rubric) }

@media (prefers-reduced-motion: no-preference) {
  .part { animation: unfold 0.6s cubic-bezier(0.3, 1.4, 0.5, 1) }
}

@keyframes unfold { from { scale: 1 0 } }
