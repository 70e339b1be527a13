// The open book, and the paper that stands up from it. Each cut-out is a flat SVG, which
// styles/popup.css folds up from the page.
import ./art/carvings { Ornaments }
import ./art/parts { PartDrawing }
import ./art/people { Caller, MasterBuilder }
import ./art/scenery
import ./art/shapes { plot }
import ./rules/annals { Entry }
import ./rules/cathedral { Cathedral, Spot }
import ./rules/designs { Site }
import ./rules/ornaments { Ornament, ornaments }
import ./rules/patrons { Patron }
import ./rules/spreads { Spread }
import ./rules/stack { Part }

// What the pop-up draws attention to. `ghost` is a part that isn't built yet, and `caller` is a
// patron. On the tour, the reader leans in to see `close_up`, and the guide points at `lit`.
pub data Marks {
  site: Site? = none,
  ghost: (Spot, Part)? = none,
  caller: Patron? = none,
  close_up: Site? = none,
  lit: Spot? = none,
  is_pickable: Bool = false,
}

pub view PopUp(
  spread: Spread,
  cathedral: Cathedral,
  annals: [Entry] = [],
  marks: Marks = Marks {},
  on.pick: Spot,
) {
  // The book leans a little toward the pointer, which shows that it has depth.
  var lean = 0.0
  live aim = aim_at(marks.close_up, cathedral)
  live ornaments_made = ornaments(annals)

  <div
    class="stage spread-{spread.number()}"
    class.pickable={marks.is_pickable}
    role="img"
    aria-label="A pop-up cathedral of {cathedral.parts().size.with_noun("part", "parts")}"
    on.pointermove={if not event.touch { @lean = (event.x / max(event.width, 1.0) - 0.5) * 7.0 }}
    on.pointerleave={@lean = 0.0}
  >
    <div class="camera" style.--zoom={@aim.zoom} style.--aim-x={@aim.x} style.--aim-y={@aim.y}>
      <div class="book" key={spread.number()} style.--lean="{@lean}deg">
        <div class="binding"></div>
        <svg class="pages" viewBox="0 0 1000 440">
          <scenery.Meadow/>
          for site in Site.all {
            <Footprint
              site={site}
              parts={cathedral.stack(site).parts}
              is_marked={marks.site == site}
              on.pick={on.pick(value)}
            />
          }
        </svg>
        <div class="gutter"></div>
        <div class="turning-leaf"></div>
        <Surroundings spread={spread}/>
        if spread == :tour { <Sightseers close_up={marks.close_up}/> }
        if marks.caller is some(patron) {
          <CutOut x={274.0} depth={428.0} width={70.0} height={90.0} class="caller">
            <Caller patron={patron}/>
          </CutOut>
        }
        for site in Site.all {
          <SiteCutOut
            site={site}
            parts={cathedral.stack(site).parts}
            here={@ornaments_made.filter(it => it.spot.site == site)}
            marks={marks}
            on.pick={on.pick(value)}
          />
        }
      </div>
    </div>
  </div>
}

// The point to put in the middle of the stage, measured from the middle of the book's near edge.
data Aim { x: F64, y: F64, zoom: F64 }

fn aim_at(close_up: Site?, cathedral: Cathedral) -> Aim {
  site = close_up else return Aim { x: 0.0, y: 280.0, zoom: 1.0 }
  height = shapes.rise(site, cathedral.stack(site).parts)

  // These allow for the tilt and the perspective in styles/popup.css.
  (foreshortening, shrinking) = (0.44, 0.93)
  Aim {
    x: (plot(site).x - 500.0) * shrinking,
    y: (440.0 - plot(site).depth) * foreshortening + height / 2.0 * shrinking - 10.0,
    zoom: min(680.0 / (height + 70.0), 2.0),
  }
}

// A piece of paper whose bottom edge is glued at (x, depth). Its drawing's origin is there too.
view CutOut(x: F64, depth: F64, width: F64, height: F64, children: view(), ...div) {
  <div
    class="cut-out"
    style.--x={x}
    style.--depth={depth}
    style.--width={width}
    style.--height={height}
    ...
  >
    <svg class="drawing" viewBox="{-width / 2.0} {-height} {width} {height}">children()</svg>
  </div>
}

view Surroundings(spread: Spread) {
  <CutOut x={500.0} depth={10.0} width={1000.0} height={470.0}>
    <scenery.Sky spread_number={spread.number()}/>
  </CutOut>
  <CutOut x={500.0} depth={64.0} width={1000.0} height={140.0}>
    <scenery.Town spread_number={spread.number()}/>
  </CutOut>
  <CutOut x={52.0} depth={300.0} width={100.0} height={90.0}><scenery.Grove/></CutOut>
  <CutOut x={944.0} depth={400.0} width={100.0} height={90.0}><scenery.Grove/></CutOut>
  if spread is :life(builder) {
    <CutOut x={128.0} depth={396.0} width={110.0} height={60.0}><scenery.Lodge/></CutOut>
    <CutOut x={212.0} depth={420.0} width={64.0} height={78.0}>
      <MasterBuilder builder={builder}/>
    </CutOut>
  }
}

// The last spread has a flap that folds out toward the reader, with the present day on it.
view Sightseers(close_up: Site?) {
  (x, depth) = if close_up is some(site) {
    (plot(site).x + plot(site).width / 2.0 + 28.0, plot(site).depth + 52.0)
  } else {
    (560.0, 500.0)
  }

  <div class="flap"></div>
  <CutOut x={800.0} depth={24.0} width={90.0} height={470.0}><scenery.Balloon/></CutOut>
  <CutOut x={x} depth={depth} width={80.0} height={110.0} class="guide"><people.Guide/></CutOut>
  <CutOut x={390.0} depth={548.0} width={220.0} height={80.0}>
    <people.Visitors first={0} count={5}/>
  </CutOut>
  <CutOut x={690.0} depth={556.0} width={140.0} height={80.0}>
    <people.Visitors first={5} count={3}/>
  </CutOut>
}

// A site's outline on the page, and the shadow of whatever stands there.
view Footprint(site: Site, parts: [Part], is_marked: Bool, on.pick: Spot) {
  (x, depth, half) = (plot(site).x, plot(site).depth, plot(site).width / 2.0)
  reach = min(shapes.rise(site, parts) * 0.45, 130.0)

  <g
    class="footprint"
    role="presentation"
    class.marked={is_marked}
    data-site={site.name}
    on.click={on.pick(Spot { site, level: 0 })}
  >
    <rect x={x - half} y={depth - 52.0} width={half * 2.0} height="64" rx="4"/>
    if parts.is_empty() {
      // The page is seen at a slant, so the letters are stretched to make up for it.
      <text transform="translate({x} {depth - 9.0}) scale(1 2.1)">{site.label}</text>
    }
    <path
      class="shadow"
      d="M {x - half} {depth} h {half * 2.0} l {reach * 0.4} {-reach} h {-half * 2.0} Z"
    />
  </g>
}

view SiteCutOut(site: Site, parts: [Part], here: [Ornament], marks: Marks, on.pick: Spot) {
  place = plot(site)
  ghost = if marks.ghost?.0.site == site { marks.ghost } else { none }

  <CutOut
    x={place.x}
    depth={place.depth}
    width={place.width + 70.0}
    height={470.0}
    class="site"
    class.marked={marks.site == site}
    class.faded={marks.close_up is some(other) and other != site}
    data-site={site.name}
  >
    for level, part in parts key level {
      spot = Spot { site, level }
      <g transform="translate(0 {-shapes.rise(site, parts[..level])})">
        <g
          class="part"
          class.lit={marks.lit == spot}
          role="presentation"
          key={part.is_finished()}
          on.click={on.pick(spot)}
        >
          <PartDrawing spot={spot} part={part}/>
        </g>
      </g>
    }
    // Ornaments are drawn last, since they overlap the part above.
    for level, part in parts key level {
      <g transform="translate(0 {-shapes.rise(site, parts[..level])})">
        <Ornaments
          frame={shapes.frame(site, level, part.design)}
          is_crown={part.design.tier == :crown}
          ornaments={here.filter(it => it.spot.level == level)}
        />
      </g>
    }
    if ghost is some((spot, part)) {
      <g class="ghost-part" transform="translate(0 {-shapes.rise(site, parts[..spot.level])})">
        <PartDrawing spot={spot} part={part} copy_number={1}/>
      </g>
    } else if marks.site == site {
      <g transform="translate(0 {-shapes.rise(site, parts) - 14.0})">
        <path class="plumb-bob" d="M 0 0 L -10 -18 q 0 -8 8 -9 v -5 h 4 v 5 q 8 1 8 9 Z"/>
      </g>
    }
  </CutOut>
}
