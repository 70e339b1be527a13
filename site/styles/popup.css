/* The book is laid out in units of --u, and its pages are 1000 of them wide. The scene is the room
   that has to be on the stage: across the boards with a margin, and from their edge to the sky's peak. */
:root { --scene-width: 1075; --scene-height: 668 }

.stage {
  container-type: size;
  position: relative;
  flex: 1;
  overflow: hidden;
  user-select: none;
}

.camera {
  --u: min(100cqw / var(--scene-width), 100cqh / var(--scene-height));
  position: absolute;
  left: calc(50% - 500 * var(--u));
  bottom: calc(50% - 280 * var(--u));
  width: calc(1000 * var(--u));
  height: calc(440 * var(--u));
  translate: calc(var(--aim-x) * var(--zoom) * -1 * var(--u)) calc((var(--aim-y) * var(--zoom) - 280) * var(--u));
  scale: var(--zoom);
  transform-origin: 50% 100%;
}

.spread, .tabletop { position: absolute; inset: 0 }
.tabletop { display: none }

/* The book sits a little below the middle, so that the peak of the sky is on the stage. */
.spread { translate: 0 calc(10 * var(--u)) }

.pages {
  position: absolute;
  bottom: 0;
  width: 100%;
  overflow: visible;
  stroke-linejoin: round;
  transform: skewX(calc(var(--lean) * 1rad));
  transform-origin: bottom;
}

/* art/perspective.stet works out where each piece stands. */
.cut-out {
  position: absolute;
  left: calc(50% + (var(--x) - var(--width) / 2) * var(--u));
  bottom: calc(var(--y) * var(--u));
  z-index: var(--depth);
  width: calc(var(--width) * var(--u));
  height: calc(var(--height) * var(--u));
  translate: calc(var(--lean) * var(--y) * -1 * var(--u));
  transform-origin: bottom;
  pointer-events: none;
}

/* The pale edge is the margin that the scissors left. */
.cut-out > svg {
  --edge: #fffaf0;
  --margin: calc(1.5 * var(--u));
  display: block;
  width: 100%;
  height: 100%;
  filter: drop-shadow(var(--margin) 0 0 var(--edge))
    drop-shadow(calc(-1 * var(--margin)) calc(-1 * var(--margin)) 0 var(--edge))
    drop-shadow(calc(2 * var(--margin)) 0 var(--margin) rgb(30 20 10 / 0.35));
}

.pages .table-shadow { fill: rgb(0 0 0 / 0.5); filter: blur(6px) }
.pages .board-edge { fill: #4a1411; stroke: #4a1411; stroke-width: 6 }
.pages .board { fill: #7d2620; stroke: #7d2620; stroke-width: 6 }
.pages .paper { fill: #f5ebd0; stroke: #bfa97c }
.pages .gutter { fill: rgb(74 44 10 / 0.035); pointer-events: none }
.pages .meadow { fill: var(--meadow) }
.pages .river { fill: none; stroke: #8cc0d6; stroke-width: 15; stroke-linecap: round }
.pages .road { fill: none; stroke: #f5ebd0; stroke-width: 10; stroke-linecap: round }
.pages .tuft { fill: none; stroke: rgb(60 90 40 / 0.4); stroke-width: 1.3 }
.footprint .plot { fill: #eadcb4; stroke: #7a5a34; stroke-width: 1.3; stroke-dasharray: 6 4 }
.footprint text { fill: #5d4222; font-size: 16px; font-style: italic; text-anchor: middle; pointer-events: none }
.footprint .shadow { fill: rgb(40 40 20 / 0.16) }

.drawing .sky { stroke: none; fill: color-mix(in oklab, var(--zenith) var(--share), var(--horizon)) }
.drawing .band-0 { --share: 100% }
.drawing .band-1 { --share: 68% }
.drawing .band-2 { --share: 38% }
.drawing .band-3 { --share: 10% }
.drawing .star { fill: #f6d97c; stroke: none }
.drawing .sun { fill: #f7cd55; stroke: #c98f25 }
.drawing .cloud { fill: #fffaf0; stroke: none; opacity: 0.92 }
.drawing .far-hill { fill: color-mix(in oklab, var(--meadow) 55%, var(--zenith)); stroke: none }
.drawing .near-hill { fill: color-mix(in oklab, var(--meadow) 80%, #3f6b3a); stroke: none }
.drawing .tiles { fill: #b9573b }
.drawing .thatch { fill: #cfa856 }
.drawing .features { stroke-width: 2; stroke-linecap: round }
.drawing .compasses { fill: none; stroke: #b8862a; stroke-width: 2.4 }

/* The seven lives run from dawn to dusk. */
.stage { --zenith: #2f5f9e; --horizon: #cfe6ee; --meadow: #aec47c }
.spread-1 { --zenith: #5b5f9f; --horizon: #fbd3b0; --meadow: #b9cb8a }
.spread-2 { --zenith: #4f88bd; --horizon: #f6ecc8; --meadow: #b3cf84 }
.spread-3 { --zenith: #3573b5; --horizon: #d3ecf3; --meadow: #a5c677 }
.spread-4 { --zenith: #47586c; --horizon: #d5d8cf; --meadow: #a7b588 }
.spread-5 { --zenith: #2f7d8c; --horizon: #e9edcb; --meadow: #c4c478 }
.spread-6 { --zenith: #7a5a8e; --horizon: #fbd99a; --meadow: #cfbd74 }
.spread-7 { --zenith: #3a3470; --horizon: #f7ab78; --meadow: #b5b072 }

@media (prefers-reduced-motion: no-preference) {
  .pages { transition: transform 0.6s ease-out }

  /* Only the turning leaf is really in perspective, with the numbers from art/perspective.stet. */
  .tabletop { display: block; perspective: calc(2600 * var(--u)); perspective-origin: 50% 30%; pointer-events: none }

  .turning-leaf {
    position: absolute;
    inset: 0 0 0 50%;
    background: linear-gradient(90deg, #d9c9a0, #f5ebd0 20%);
    opacity: 0;
    transform-origin: left bottom;
    animation: turn-leaf 0.7s ease-in-out;
  }

  /* The far pieces rise first, once the leaf has gone over. */
  .cut-out { transition: translate 0.6s ease-out, scale 0.6s, filter 0.6s; animation: pop-up 0.95s cubic-bezier(0.4, 0.3, 0.35, 1.25) calc(0.45s + var(--depth) * 1.3ms) backwards }
  .cut-out.caller { animation-delay: 0.2s }
}

@keyframes turn-leaf {
  from { transform: rotateX(62deg) rotateY(0); opacity: 1 }
  85% { opacity: 1 }
  to { transform: rotateX(62deg) rotateY(-180deg); opacity: 0 }
}

@keyframes pop-up {
  from { transform: perspective(calc(1500 * var(--u))) rotateX(88deg); opacity: 0 }
  8% { opacity: 1 }
  to { transform: perspective(calc(1500 * var(--u))) rotateX(0) }
}

.pickable :is(.part, .ornaments) { pointer-events: auto }
.pickable :is(.part, .ornaments, .plot) { cursor: pointer }
.footprint .shadow { pointer-events: none }
.pickable .footprint:hover .plot { fill: #fff4d0 }
.stage .footprint.marked .plot { fill: #ffe59a; stroke: var(--rubric); stroke-width: 2 }
.cut-out.marked > svg { --edge: #ffd34e }
.ghost-part { opacity: 0.5 }
.making-way { opacity: 0.12 }
.plumb-bob { fill: var(--rubric) }

@media (prefers-reduced-motion: no-preference) {
  .part { animation: unfold 0.6s cubic-bezier(0.3, 1.4, 0.5, 1) }
}

@keyframes unfold { from { scale: 1 0 } }
