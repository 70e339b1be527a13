// Shields and gargoyles, in their places on a part.
import ../rules/ornaments { Ornament }
import ./heraldry { Shield }
import ./shapes { Frame }

// The room that one ornament needs at a scale of 1, and the scale that it's drawn at if it fits.
const place_width = 48.0
const place_height = 33.0
const usual_scale = 0.8

// A crown narrows toward its top, so its ornaments are piled up from its foot, to this height at
// most.
const highest_pile = 64.0

// The middle of an ornament.
data Place { x: F64, y: F64, scale: F64 }

// Rows of places from right to left, which don't overlap each other or reach into another part.
// They're in as few rows as will do, and shrink only if the part is too small for so many.
fn places(frame: Frame, is_crown: Bool, count: Size) -> List<Place> {
  // They're set in from the corners, where the next site would hide them.
  width = frame.width - 6.0
  height = if is_crown { highest_pile } else { frame.height }

  var columns = 2, scale = 0.0
  for tried in 2..=max(count, 2) {
    rows = max(count.ceil_div(tried), 1)
    room = min(width / F64(tried) / place_width, height / F64(rows) / place_height)
    fit = min(room, usual_scale)
    if fit >= scale { (columns, scale) = (tried, fit) }
  }

  List.filled_by(count, i => {
    x = (width - place_width * scale) * (0.5 - F64(i % columns) / F64(columns - 1))
    offset = (F64(i / columns) + 0.5) * place_height * scale
    Place { x, y: if is_crown { -offset } else { offset - frame.height }, scale }
  })
}

pub view Ornaments(frame: Frame, is_crown: Bool, ornaments: [Ornament]) {
  shields = ornaments.filter(it => it.kind == :shield)
  in_order = shields + ornaments.filter(it => it.kind == :gargoyle)

  for i, place in places(frame, is_crown, in_order.size) key i {
    // A shield hangs on the left, so the rows then run the other way.
    x = if shields.is_empty() { place.x } else { -place.x }
    (kind, patron) = (in_order[i].kind, in_order[i].request.patron)
    <g transform="translate({x} {place.y}) scale({place.scale})">
      match kind {
        :shield => <g transform="translate(0 -14.5)"><Shield patron={patron}/></g>
        :gargoyle => <g
          class="gargoyle arms-{patron.name}"
          transform="scale({if x < 0.0 { -1 } else { 1 }} 1) translate(-17 6.5)"
        >
          <Gargoyle/>
        </g>
      }
    </g>
  }
}

// It wears a cap in the patron's color, so that nobody can mistake who is meant.
view Gargoyle() {
  <path class="rock" d="M 4 -2 L -6 -20 q 6 3 9 -1 q 2 5 8 3 q -1 6 4 12 Z"/>
  <path
    class="rock"
    d="M -2 8 q -3 -13 10 -14 l 10 -2 q 3 -7 10 -4 l 8 5 l -9 3 l 8 4 q -8 5 -15 0 l -6 3 v 5 Z"
  />
  <path class="cap" d="M 19 -11 l -2 -11 l 13 9 Z"/>
  <path class="tongue" d="M 29 -4 q 8 -1 11 4"/>
  <circle class="plaster" cx="26" cy="-8" r="2"/>
}
