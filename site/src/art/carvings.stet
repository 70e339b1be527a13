// Shields and gargoyles, in their places on a part.
import ../rules/ornaments { Ornament }
import ./heraldry { Shield }
import ./shapes { Frame }

pub view Ornaments(frame: Frame, is_crown: Bool, ornaments: [Ornament]) {
  shields = ornaments.filter(it => it.kind == :shield)
  gargoyles = ornaments.filter(it => it.kind == :gargoyle)

  // A crown narrows toward its top, so its ornaments hang from its foot.
  top = if is_crown { -24.0 } else { -frame.height }

  for i, shield in shields key i {
    <g transform="translate({-frame.width / 2.0 + 18.0 + F64(i) * 24.0} {top + 1.0}) scale(0.82)">
      <Shield patron={shield.request.patron}/>
    </g>
  }

  // They're set in from the corners, where the next site would hide them.
  for i, gargoyle in gargoyles key i {
    side = if i % 2 == 0 { 1.0 } else { -1.0 }
    (x, y) = (side * (frame.width / 2.0 - 26.0), top + 14.0 + F64(i / 2 % 4) * 16.0)
    <g
      class="gargoyle arms-{gargoyle.request.patron.name}"
      transform="translate({x} {y}) scale({side * 0.8} 0.8)"
    >
      <Gargoyle/>
    </g>
  }
}

// It wears a cap in the patron's color, so that nobody can mistake who is meant.
view Gargoyle() {
  <path class="rock" d="M 4 -2 L -6 -20 q 6 3 9 -1 q 2 5 8 3 q -1 6 4 12 Z"/>
  <path
    class="rock"
    d="M -2 8 q -3 -13 10 -14 l 10 -2 q 3 -7 10 -4 l 8 5 l -9 3 l 8 4 q -8 5 -15 0 l -6 3 v 5 Z"
  />
  <path class="cap" d="M 19 -11 l -2 -11 l 13 9 Z"/>
  <path class="tongue" d="M 29 -4 q 8 -1 11 4"/>
  <circle class="plaster" cx="26" cy="-8" r="2"/>
}
