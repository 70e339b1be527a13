// The part of the book that lies flat: its boards, its leaves and what's printed on them.
import ../rules/designs { Site }
import ./perspective { at, patch, project }
import ./shapes { plot }

pub view Binding() {
  boards = patch(-18.0, -14.0, 1018.0, 452.0)

  <path class="table-shadow" transform="translate(0 26)" d={boards}/>
  <path class="board-edge" transform="translate(0 21)" d={boards}/>
  <path class="board" transform="translate(0 14)" d={boards}/>
  for leaf in reverse 0..5 {
    spread = F64(leaf) * 1.2
    <path
      class="paper"
      transform="translate(0 {leaf * 3})"
      d={patch(-spread, 0.0, 1000.0 + spread, 440.0)}
    />
  }
}

pub view Meadow() {
  <path
    class="meadow"
    d={
      "M {at(14.0, 10.0)} L {at(986.0, 10.0)} L {at(986.0, 318.0)} Q {at(980.0, 424.0)} {at(830.0, 422.0)}"
        + " L {at(290.0, 422.0)} Q {at(20.0, 436.0)} {at(14.0, 330.0)} Z"
    }
  />
  <path
    class="river"
    d="M {at(984.0, 262.0)} C {at(900.0, 280.0)} {at(960.0, 340.0)} {at(880.0, 368.0)} S {at(850.0, 400.0)} {at(846.0, 420.0)}"
  />
  <path
    class="road"
    d="M {at(20.0, 350.0)} C {at(200.0, 330.0)} {at(260.0, 410.0)} {at(380.0, 402.0)} S {at(480.0, 410.0)} {at(520.0, 426.0)}"
  />
  for i in 0..26 {
    <path
      class="tuft"
      d="M {at(F64(40 + i * 137 % 790), F64(268 + i * 53 % 130))} l -4 -5 m 4 5 v -7 m 0 7 l 4 -5"
    />
  }
}

// The shade where the pages curve down into the spine.
pub view Gutter() {
  for width in [2, 6, 11, 17, 24, 32, 41, 51] {
    <path class="gutter" d={patch(500.0 - F64(width), 0.0, 500.0 + F64(width) / 4.0, 466.0)}/>
  }
}

// The paved square that folds out of the last spread, toward the reader.
pub view Flap() {
  <g class="flap">
    <path class="paper" d={patch(200.0, 438.0, 800.0, 584.0)}/>
    for tile in 0..36 {
      (left, far) = (212.0 + F64(tile % 12) * 48.0, 440.0 + F64(tile / 12) * 44.0)
      <path
        class={if (tile + tile / 12) % 2 == 0 { "paving" } else { "paving worn" }}
        d={patch(left, far, left + 48.0, far + 44.0)}
      />
    }
  </g>
}

// A site's outline, with its name while it's empty, or else the shadow of what stands there.
pub view Footprint(site: Site, height: F64, ...g) {
  (x, depth, half) = (plot(site).x, plot(site).depth, plot(site).width / 2.0)
  reach = min(height * 0.45, 110.0)
  middle = project(x, depth - 10.0)

  <g class="footprint" data-site={site.name} ...>
    <path class="plot" d={patch(x - half, depth - 52.0, x + half, depth + 12.0)}/>
    if height == 0.0 {
      <text x={middle.x} y={-middle.y}>{site.label}</text>
    } else {
      <path
        class="shadow"
        d={
          "M {at(x - half, depth)} L {at(x + half, depth)} L {at(x + half + reach * 0.4, depth - reach)}"
            + " L {at(x - half + reach * 0.4, depth - reach)} Z"
        }
      />
    }
  </g>
}
