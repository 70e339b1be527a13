// One part, in the stone and the arches of whoever built it.
import ../rules/builders { Builder }
import ../rules/designs { Design }
import ../rules/spots { Spot }
import ../rules/stack { Part }
import ./buttresses { Buttresses, FlyingButtresses }
import ./crowns { Crown }
import ./reuses { Contents, NewUse, Scaffolding }
import ./shapes
import ./walls { Door, Footing, Storey }

// A design, drawn whole, as this builder would build it.
pub view Work(spot: Spot, design: Design, builder: Builder) {
  frame = shapes.frame(spot.site, spot.level, design)

  <g class="work by-{builder.name} as-{design.name}">
    match design.tier {
      :footing => <Footing design={design} frame={frame}/>
      :storey => <Storey design={design} builder={builder} frame={frame}/>
      :crown => <Crown design={design} builder={builder} frame={frame}/>
      :buttress if design == :buttresses => <Buttresses frame={frame}/>
      :buttress => <FlyingButtresses
        frame={frame}
        propped={shapes.frame(spot.site, 0, :buttresses).height}
      />
    }
    if spot.site == :porch and design.tier == :storey { <Door builder={builder}/> }
  </g>
}

// Interrupted work is the first builder's up to a ragged seam, and a successor's above it. The
// seam is a clipping path, so `copy_number` has to differ between drawings of the same spot.
pub view PartDrawing(spot: Spot, part: Part, copy_number: Int = 0) {
  frame = shapes.frame(spot.site, spot.level, part.design)
  seam = shapes.seam_height(frame, part)

  if part.reached == 10 {
    <Work spot={spot} design={part.design} builder={part.begun.builder}/>
  } else {
    if part.reuse is some(reuse) {
      <g class="reuse as-{reuse.name}"><NewUse reuse={reuse} frame={frame} seam={seam}/></g>
    } else if part.finished is some(finished) {
      <Work spot={spot} design={part.design} builder={finished.builder}/>
    }
    <clipPath id="seam-{Int(spot.site)}-{spot.level}-{copy_number}">
      <path d={shapes.below_seam(frame, seam)}/>
    </clipPath>
    <g class="stump" clip-path="url(#seam-{Int(spot.site)}-{spot.level}-{copy_number})">
      <Work spot={spot} design={part.design} builder={part.begun.builder}/>
    </g>
    if part.reuse is some(reuse) { <Contents reuse={reuse} frame={frame}/> }
    if not part.is_finished() {
      <g class="by-{part.begun.builder.name}"><Scaffolding frame={frame} seam={seam}/></g>
    }
  }
}

// A small picture of a part, as it would look on a tower or on the porch.
pub view Thumbnail(part: Part) {
  spot = Spot { site: if part.design == :vault { :porch } else { :south_tower }, level: 2 }
  frame = shapes.frame(spot.site, spot.level, part.design)
  (height, is_buttress) = (frame.height, part.design.tier == :buttress)
  side = max(height + 14.0, if is_buttress { 146.0 } else { 110.0 })

  <svg
    class="drawing thumbnail"
    viewBox="{-side / 2.0} {-(side + height) / 2.0} {side} {side}"
    aria-hidden="true"
  >
    if is_buttress {
      <rect
        class="rock"
        x={-frame.width / 2.0}
        y={-height - 7.0}
        width={frame.width}
        height={height + 7.0}
      />
    }
    <PartDrawing spot={spot} part={part} copy_number={2}/>
  </svg>
}

// The fills that the drawings refer to. A page draws this once.
pub view Patterns() {
  <svg class="patterns" aria-hidden="true">
    for builder in Builder.all {
      <pattern
        id="stone-{builder.name}"
        class="by-{builder.name}"
        width="24"
        height="16"
        patternUnits="userSpaceOnUse"
      >
        <rect class="ground" width="24" height="16"/>
        match builder {
          :wenzel => <path
            class="mortar"
            d="M 0 0.5 h 24 m -24 4 h 24 m -24 4 h 24 m -24 4 h 24 M 4 0 v 4 m 12 -4 v 4 M 10 4 v 4 m 12 -4 v 4 M 4 8 v 4 m 12 -4 v 4 M 10 12 v 4 m 12 -4 v 4"
          />
          :joan => <path class="inlay" d="M 0 0 h 12 v 16 h 12 v -8 h -24 Z"/>
          :lucia => <path class="inlay" d="M 0 0 h 24 v 5 h -24 Z"/>
          else => <path class="mortar" d="M 0 0.5 h 24 m -24 8 h 24 M 6 0 v 8 M 18 8 v 8"/>
        }
      </pattern>
    }
    <pattern id="glass" width="16" height="24" patternUnits="userSpaceOnUse">
      <rect class="lapis" width="16" height="24"/>
      <path class="ruby" d="M 4 0 l 4 6 l -4 6 l -4 -6 Z"/>
      <path class="amber" d="M 12 12 l 4 6 l -4 6 l -4 -6 Z"/>
      <path class="azure" d="M 12 0 l 4 6 l -4 6 l -4 -6 Z M 4 12 l 4 6 l -4 6 l -4 -6 Z"/>
    </pattern>
    <pattern id="shingles" width="10" height="14" patternUnits="userSpaceOnUse">
      <path class="scallop" d="M 0 2 q 5 7 10 0 M -5 9 q 5 7 10 0 q 5 7 10 0"/>
    </pattern>
  </svg>
}
