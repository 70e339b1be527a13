import ./art/parts { PartDrawing, Patterns }
import ./art/shapes
import ./frontispiece
import ./rules/cathedral { Spot }
import ./rules/designs { Site }

view Page() {
  live cathedral = frontispiece.cathedral()

  <main>
    <Patterns/>
    <svg class="drawing" viewBox="0 -340 1000 560" role="img" aria-label="A cathedral">
      for site in Site.all.sorted_by(site => shapes.plot(site).depth.to_int_clamped(0, 999)) {
        plot = shapes.plot(site)
        parts = @cathedral.stack(site).parts
        for level, part in parts key level {
          <g
            class="part"
            transform="translate({plot.x} {plot.depth / 2.0 - shapes.rise(site, parts[..level])})"
          >
            <PartDrawing spot={Spot { site, level }} part={part}/>
          </g>
        }
      }
    </svg>
  </main>
}
