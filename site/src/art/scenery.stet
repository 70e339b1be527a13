// The cut-outs that stand around the cathedral. Their colors are in styles/popup.css.
import ./reuses { PearTree }
import ./shapes { spike }

pub view Sky(spread_number: Int) {
  // The sun crosses the sky once in the seven lives.
  angle = if 1 <= spread_number <= 7 { (spread_number - 4) * 19 } else { 22 }

  for band in 0..4 {
    (half, height) = (490 - band * 62, 460 - band * 78)
    <path
      class="sky band-{band}"
      d="M {-half} 0 V -110 C {-half} {-height * 4 / 5} {-half / 2} {-height + 20} 0 {-height} C {half / 2} {-height + 20} {half} {-height * 4 / 5} {half} -110 V 0 Z"
    />
  }
  for star in -8..=8 {
    <path
      class="star"
      transform="scale(1.13 1) rotate({star * 9}) translate(0 -418)"
      d="M 0 -6 l 1.6 4.4 l 4.4 1.6 l -4.4 1.6 l -1.6 4.4 l -1.6 -4.4 l -4.4 -1.6 l 4.4 -1.6 Z"
    />
  }
  <g transform="rotate({angle}) translate(0 -352)">
    for ray in 0..14 {
      <path
        class="sun"
        transform="rotate({F64(ray) * 360.0 / 14.0})"
        d={spike(0.0, -22.0, 13.0, 20.0)}
      />
    }
    <circle class="sun" r="25"/>
  </g>
  for i, (x, y) in [(-330, -215), (-120, -318), (250, -242), (390, -150)] key i {
    <path
      class="cloud"
      d="M {x - 52} {y} a 15 15 0 0 1 14 -22 a 24 24 0 0 1 44 -10 a 19 19 0 0 1 32 12 a 11 11 0 0 1 8 20 Z"
    />
  }
}

const house_places = [
  -438, 425, -398, 384, 462, -470, 345, -352, 300, -305, 250, -255, 195, -200, 135, -140, 75, -80,
]

// The town gains two houses in every generation.
pub view Town(spread_number: Int) {
  count = if spread_number == 0 { house_places.size } else { 2 + 2 * spread_number }

  <path
    class="far-hill"
    d="M -490 0 V -96 Q -400 -150 -270 -104 T 0 -98 T 250 -112 T 490 -118 V 0 Z"
  />
  <path class="near-hill" d="M -490 0 V -52 Q -330 -92 -160 -56 T 170 -58 T 490 -66 V 0 Z"/>
  for i, x in house_places[..count] key i {
    <g transform="translate({x} {-(i % 3) * 9})">
      <House height={F64(24 + i * 7 % 20)} is_tiled={i % 3 != 0}/>
    </g>
  }
}

view House(height: F64, is_tiled: Bool) {
  <rect class="plaster" x="-15" y={-height} width="30" height={height}/>
  <path class={if is_tiled { "tiles" } else { "thatch" }} d={spike(0.0, -height, 38.0, 22.0)}/>
  <rect class="dark" x="-9" y="-12" width="7" height="12"/>
  <rect class="dark" x="3" y={-height + 6.0} width="6" height="6"/>
}

pub view Grove() {
  <g transform="translate(-14 -10) scale(1.25)"><PearTree/></g>
  <g transform="translate(18 -7) scale(0.9)"><PearTree/></g>
}

// It floats on a strip of card, as such things do in pop-up books.
pub view Balloon() {
  <path class="strip" d="M 0 0 V -360"/>
  <g transform="translate(0 -360)">
    <path class="line" d="M -6 -9 L -12 -28 M 6 -9 L 12 -28"/>
    <path class="pennant" d="M -11 -26 C -56 -62 -28 -100 0 -100 S 56 -62 11 -26 Z"/>
    <path class="plaster" d="M -4 -26 C -22 -62 -12 -100 0 -100 S 22 -62 4 -26 Z"/>
    <rect class="oak" x="-7" y="-10" width="14" height="10"/>
  </g>
}

// The masons' workshop.
pub view Lodge() {
  <rect class="dark" x="-34" y="-30" width="62" height="30"/>
  <path class="beam" d="M -34 0 V -30 M -3 0 V -30 M 28 0 V -30"/>
  <path class="thatch" d="M -44 -27 L -30 -54 H 24 L 38 -27 Z"/>
  <path
    class="plaster"
    d="M -27 0 v -10 h 18 v 10 Z M 20 0 v -9 h 15 v 9 Z M 35 0 v -9 h 15 v 9 Z M 27 -9 v -9 h 15 v 9 Z"
  />
}
