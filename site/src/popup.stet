// The open book, and the paper that stands up from it. Each cut-out is a flat SVG, which
// styles/popup.css folds up from the page.
import ./art/carvings { Ornaments }
import ./art/cut_outs { CutOut, Sightseers, Surroundings }
import ./art/pages
import ./art/parts { PartDrawing }
import ./art/people { Caller }
import ./art/perspective { project }
import ./art/shapes { plot }
import ./rules/annals { Entry }
import ./rules/cathedral { Cathedral }
import ./rules/designs { Site }
import ./rules/ornaments { Ornament, ornaments }
import ./rules/patrons { Patron }
import ./rules/spots { Spot }
import ./rules/spreads { Spread }
import ./rules/stack { Part }

// What the pop-up draws attention to. `ghost` is a part that isn't built yet, and `caller` is a
// patron. On the tour, the reader leans in to see `close_up`, and the guide points at `lit`.
pub data Highlights {
  site: Site? = none,
  ghost: (Spot, Part)? = none,
  caller: Patron? = none,
  close_up: Site? = none,
  lit: Spot? = none,
  is_pickable: Bool = false,
}

pub view PopUp(
  spread: Spread,
  cathedral: Cathedral,
  annals: [Entry] = [],
  highlights: Highlights = Highlights {},
  on.pick: Spot,
) {
  // The book leans a little toward the pointer, which shows that it has depth.
  var lean = 0.0
  live aim = aim_at(highlights.close_up, cathedral)
  live ornaments_made = ornaments(annals)

  <div
    class="stage spread-{spread.number()}"
    class.pickable={highlights.is_pickable}
    role="img"
    aria-label="A pop-up cathedral of {cathedral.standing_parts().size.with_noun("part", "parts")}"
    on.pointermove={if not event.touch { @lean = (event.x / max(event.width, 1.0) - 0.5) * 0.22 }}
    on.pointerleave={@lean = 0.0}
  >
    <div class="camera" style.--zoom={@aim.zoom} style.--aim-x={@aim.x} style.--aim-y={@aim.y}>
      <div class="spread" key={spread.number()} style.--lean={@lean}>
        <Pages
          cathedral={cathedral}
          marked={highlights.site}
          has_flap={spread == :tour}
          on.pick={on.pick(value)}
        />
        <Surroundings spread={spread}/>
        if spread == :tour {
          <Sightseers close_up={highlights.close_up} cathedral={cathedral}/>
        }
        if highlights.caller is some(patron) {
          <CutOut x={274.0} depth={428.0} width={70.0} height={90.0} class="caller">
            <Caller patron={patron}/>
          </CutOut>
        }
        for site in Site.all {
          <SiteCutOut
            site={site}
            cathedral={cathedral}
            here={@ornaments_made.filter(it => it.spot.site == site)}
            highlights={highlights}
            on.pick={on.pick(value)}
          />
        }
      </div>
    </div>
  </div>
}

// The point to put in the middle of the stage, measured from the middle of the book's near edge.
data Aim { x: F64, y: F64, zoom: F64 }

fn aim_at(close_up: Site?, cathedral: Cathedral) -> Aim {
  site = close_up else return Aim { x: 0.0, y: 280.0, zoom: 1.0 }
  height = shapes.rise(site, cathedral.stack(site).parts)
  foot = project(plot(site).x, plot(site).depth)
  Aim { x: foot.x, y: foot.y + height / 2.0 * foot.scale, zoom: min(640.0 / (height + 70.0), 2.0) }
}

// Whether one site stands in the way of the other, and has to be folded down to show it.
fn hides(near: Site, far: Site) -> Bool {
  plot(near).depth > plot(far).depth + 100.0 and (plot(near).x - plot(far).x).abs() < 130.0
}

view Pages(cathedral: Cathedral, marked: Site?, has_flap: Bool, on.pick: Spot) {
  <svg class="pages" viewBox="-500 -200 1000 200">
    <pages.Binding/>
    <pages.Meadow/>
    for site in Site.all {
      <pages.Footprint
        site={site}
        height={shapes.rise(site, cathedral.stack(site).parts)}
        class.marked={marked == site}
        role="presentation"
        on.click={on.pick(Spot { site, level: 0 })}
      />
    }
    <pages.Gutter/>
    if has_flap { <pages.Flap/> }
  </svg>
  <div class="tabletop"><div class="turning-leaf"></div></div>
}

view StandingPart(spot: Spot, part: Part, highlights: Highlights, on.pick: Spot) {
  <g
    class="part"
    class.lit={highlights.lit == spot}
    class.making-way={highlights.ghost?.0 == spot.next_in_place()}
    role="presentation"
    key={(spot, part.is_finished())}
    on.click={on.pick(spot)}
  >
    <PartDrawing spot={spot} part={part}/>
  </g>
}

view SiteCutOut(
  site: Site,
  cathedral: Cathedral,
  here: [Ornament],
  highlights: Highlights,
  on.pick: Spot,
) {
  (place, stack) = (plot(site), cathedral.stack(site))
  parts = stack.parts
  ghost = if highlights.ghost?.0.site == site { highlights.ghost } else { none }

  <CutOut
    x={place.x}
    depth={place.depth}
    width={place.width + 70.0}
    height={470.0}
    class="site"
    class.marked={highlights.site == site}
    class.faded={highlights.close_up is some(other) and other != site}
    class.folded={highlights.close_up is some(other) and hides(site, other)}
    data-site={site.name}
  >
    for level, part in parts key level {
      <g transform="translate(0 {-shapes.rise(site, parts[..level])})">
        <StandingPart
          spot={cathedral.spot_at(site, level)}
          part={part}
          highlights={highlights}
          on.pick={on.pick(value)}
        />
      </g>
    }
    for sets_before, set in stack.buttresses key sets_before {
      spot = Spot.of_buttresses(site, sets_before)
      <StandingPart spot={spot} part={set} highlights={highlights} on.pick={on.pick(value)}/>
    }
    // Ornaments are drawn last, since they overlap the part above.
    for level, part in parts key level {
      <g
        class="ornaments"
        transform="translate(0 {-shapes.rise(site, parts[..level])})"
        role="presentation"
        on.click={on.pick(cathedral.spot_at(site, level))}
      >
        <Ornaments
          frame={shapes.frame(site, level, part.design)}
          is_crown={part.design.tier == :crown}
          ornaments={here.filter(it => it.place(cathedral).level == level)}
        />
      </g>
    }
    if ghost is some((spot, part)) {
      rise = if spot.is_buttress { 0.0 } else { shapes.rise(site, parts[..spot.level]) }
      <g class="ghost-part" transform="translate(0 {-rise})">
        <PartDrawing spot={spot} part={part} copy_number={1}/>
      </g>
    } else if highlights.site == site {
      <g transform="translate(0 {-shapes.rise(site, parts) - 22.0})">
        <path class="plumb-bob" d="M 0 0 L -10 -18 q 0 -8 8 -9 v -5 h 4 v 5 q 8 1 8 9 Z"/>
      </g>
    }
  </CutOut>
}
