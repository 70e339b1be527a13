// Where a point of the pages appears on the screen. The pages are 1000 wide and 440 deep, and the
// reader looks down on them at a slant. Everything is placed flat by this arithmetic, since
// browsers blur or drop large drawings that CSS puts in perspective.
import math { tau }

const page_width = 1000.0
const page_depth = 440.0
const tilt = 62.0 / 360.0 * tau
const eye_distance = 2600.0
const eye_height = 308.0

// `x` and `y` are measured rightward and upward from the middle of the book's near edge, and
// `scale` is how much smaller things look there.
pub data Projected { x: F64, y: F64, scale: F64 }

pub fn project(x: F64, depth: F64) -> Projected {
  away = page_depth - depth
  scale = eye_distance / (eye_distance + away * tilt.sin())
  Projected {
    x: (x - page_width / 2.0) * scale,
    y: eye_height + (away * tilt.cos() - eye_height) * scale,
    scale,
  }
}

// A point of the pages, as SVG writes it.
pub fn at(x: F64, depth: F64) -> Text {
  point = project(x, depth)
  "{point.x.to_fixed(1)} {(-point.y).to_fixed(1)}"
}

// The outline of a rectangle that lies on the pages.
pub fn patch(left: F64, far: F64, right: F64, near: F64) -> Text {
  "M {at(left, far)} L {at(right, far)} L {at(right, near)} L {at(left, near)} Z"
}

expect project(600.0, 440.0) == Projected { x: 100.0, y: 0.0, scale: 1.0 }
expect project(0.0, 0.0).x > -500.0 and project(0.0, 0.0).y > 0.0
