/* The paints of the cut-outs. Each builder has a stone of their own, so the joins show. */
.by-odo { --masonry: url(#stone-odo); --stone: #e3bd78; --shade: #c99c52; --trim: #f3dca8; --roof: #b08a45; --joint: #b98c48 }
.by-aveline { --masonry: url(#stone-aveline); --stone: #f1ece0; --shade: #d3cab8; --trim: #fffdf6; --roof: #66788f; --joint: #c9bfab }
.by-thibaut { --masonry: url(#stone-thibaut); --stone: #e5a79a; --shade: #cc8678; --trim: #f7d6cb; --roof: #7d5670; --joint: #c47f72 }
.by-margery { --masonry: url(#stone-margery); --stone: #b5c4a0; --shade: #93a67e; --trim: #dfe8cf; --roof: #4f8f80; --joint: #8b9d77 }
.by-wenzel { --masonry: url(#stone-wenzel); --stone: #b5533c; --shade: #93402e; --trim: #ecd2b4; --roof: #3f7f68; --joint: #d79478 }
.by-joan { --masonry: url(#stone-joan); --stone: #8496ad; --shade: #6c7e96; --trim: #e3e7ea; --roof: #8c4a3c; --joint: #b4c0cf }
.by-lucia { --masonry: url(#stone-lucia); --stone: #fbf5e6; --shade: #e2d5b8; --trim: #fffdf6; --roof: #cf6a3c; --joint: #4d7565 }

.patterns { position: absolute; width: 0; height: 0 }
.patterns .ground { fill: var(--stone) }
.patterns .inlay { fill: var(--joint) }
.patterns .mortar { fill: none; stroke: var(--joint); stroke-width: 0.7 }
.patterns .scallop { fill: none; stroke: rgb(0 0 0 / 0.25); stroke-width: 0.8 }

.lapis { fill: #26408b }
.azure { fill: #4f93d2 }
.ruby { fill: #d1403f }
.amber { fill: #f5c04a }

.drawing { stroke: #45301f; stroke-width: 0.9; stroke-linejoin: round; overflow: visible }
.drawing .masonry { fill: var(--masonry) }
.drawing .shade { fill: var(--shade) }
.drawing .trim { fill: var(--trim) }
.drawing .roof { fill: var(--roof) }
.drawing .shingles { fill: url(#shingles) }
.drawing .lead { fill: color-mix(in srgb, var(--roof) 45%, #6b7686) }
.drawing .facet { fill: rgb(50 25 10 / 0.2); stroke: none }
.drawing .surround { fill: none; stroke: var(--trim); stroke-width: 5.5 }
.drawing .mullion { fill: none; stroke: var(--trim); stroke-width: 1.8 }
.drawing .petal { stroke: var(--trim); stroke-width: 1 }
.drawing .glass { fill: url(#glass) }
.drawing .dark { fill: #3b2c36 }
.drawing .door { fill: #8f2f28 }
.drawing .line { fill: none }
.drawing .gilt { fill: #f0bf45; stroke-width: 0.6 }
.drawing .pennant { fill: #bb3a30 }
.drawing .oak { fill: #8a5f38 }
.drawing .cask { fill: #c8975a; stroke-width: 1.8 }
.drawing .rock { fill: #8f8a86 }
.drawing .water { fill: #6db3d3 }
.drawing .eel { fill: none; stroke: #27402f; stroke-width: 3; stroke-linecap: round }
.drawing .plaster { fill: #fffaf0 }
.drawing .beam { fill: none; stroke: #553620; stroke-width: 3 }
.drawing .pole { fill: none; stroke: #7a5230; stroke-width: 2.2; stroke-linecap: round }
.drawing .lamplit { fill: #ffd35e; stroke-width: 1.6 }
.drawing .leaves { fill: #5f9448 }
.drawing .stump { filter: drop-shadow(0 -1px 0 #45301f) }

@media (prefers-reduced-motion: no-preference) {
  .drawing .sails { animation: turn 14s linear infinite }
}

@keyframes turn { to { rotate: 360deg } }

.shield { color: #fbe08e }
.shield .field { fill: var(--field); stroke: #f0bf45; stroke-width: 1.6 }
.shield svg { width: 16px; height: 16px }
.arms-bishop { --field: #6a3486 }
.arms-countess { --field: #23232e }
.arms-fishmonger { --field: #1f6a96 }
.arms-abbess { --field: #26408b }
.arms-constable { --field: #ad2a25 }
.arms-merchant { --field: #2e6e3e }
.arms-alewife { --field: #8a4b1c }

.gargoyle .rock { fill: #9a969c }

/* The pale edge sets a dark cap off from a dark window. */
.gargoyle .cap { fill: var(--field); stroke: #fffaf0; stroke-width: 3; paint-order: stroke }
.gargoyle .tongue { fill: none; stroke: #d1403f; stroke-width: 2; stroke-linecap: round }
