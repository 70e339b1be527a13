// The measurements and outlines that the drawings share. Each part is drawn with its origin at the
// middle of its bottom edge, so whatever is higher has a negative y.
import ../rules/builders { Builder }
import ../rules/designs { Design, Site }
import ../rules/stack { Part }

// Where each site stands on the open book. `depth` is measured from the book's far edge.
pub data Plot { x: F64, depth: F64, width: F64, bays: Int }

pub table plot(site: Site) -> Plot {
  :north_tower   => Plot { x: 122.0, depth: 166.0, width: 96.0, bays: 1 }
  :south_tower   => Plot { x: 222.0, depth: 250.0, width: 96.0, bays: 1 }
  :porch         => Plot { x: 372.0, depth: 372.0, width: 88.0, bays: 1 }
  :nave          => Plot { x: 384.0, depth: 214.0, width: 240.0, bays: 4 }
  :crossing      => Plot { x: 560.0, depth: 238.0, width: 120.0, bays: 1 }
  :choir         => Plot { x: 708.0, depth: 214.0, width: 186.0, bays: 3 }
  :chapter_house => Plot { x: 742.0, depth: 384.0, width: 104.0, bays: 2 }
  :lady_chapel   => Plot { x: 860.0, depth: 232.0, width: 120.0, bays: 2 }
}

// The room that a part takes up.
pub data Frame { width: F64, height: F64, bays: Int }

pub fn frame(site: Site, level: Size, design: Design) -> Frame {
  Frame { width: plot(site).width, height: height_of(site, level, design), bays: plot(site).bays }
}

fn height_of(site: Site, level: Size, design: Design) -> F64 {
  match (design, site.form) {
    (:rubble | :piles | :bedrock, _) => 24.0
    // Buttresses reach from the ground, to most of the way up the storey that they prop.
    (:buttresses, _) => 24.0 + 0.72 * storey_height(site, 1)
    (:flying_buttresses, _) => 24.0 + storey_height(site, 1) + 0.72 * storey_height(site, 2)
    (:timber_roof, :tower) => 66.0
    (:timber_roof, _) => 44.0
    (:battlement, _) => 30.0
    (:vault, _) => 58.0
    (:spire, :tower) => 168.0
    (:spire, _) => 104.0
    (:dome, :tower) => 118.0
    (:dome, _) => 88.0
    else => storey_height(site, level)
  }
}

fn storey_height(site: Site, level: Size) -> F64 {
  match site.form {
    :tower => 104.0 - 8.0 * F64(level)
    :hall => 108.0 - 20.0 * F64(level)
    :annex => 66.0
  }
}

// How high these parts reach, when they stand on this site from the ground up.
pub fn rise(site: Site, parts: [Part]) -> F64 {
  var total = 0.0
  for level, part in parts { total += height_of(site, level, part.design) }
  total
}

// The middles of `count` equal divisions of a width.
pub fn spaced(width: F64, count: Int) -> List<F64> {
  List.filled_by(count, i => width * ((F64(i) + 0.5) / F64(count) - 0.5))
}

// The same, for divisions that are about `gap` wide.
pub fn spaced_by(width: F64, gap: F64) -> List<F64> {
  spaced(width, (width / gap).round().to_int_clamped(1, 100))
}

// An opening that stands on (x, y). Each builder has an arch of their own.
pub fn arch(builder: Builder, x: F64, y: F64, width: F64, height: F64) -> Text {
  r = width / 2.0
  (head_height, head) = match builder {
    :odo => (r, "a {r} {r} 0 0 1 {width} 0")
    :aveline => (r * 2.2, "q 0 {-r * 1.3} {r} {-r * 2.2} q {r} {r * 0.9} {r} {r * 2.2}")
    :thibaut => (r * 1.5, "q 0 {-r * 1.1} {r} {-r * 1.5} q {r} {r * 0.4} {r} {r * 1.5}")
    :margery => (
      r * 1.8,
      "c 0 {-r * 1.2} {r * 0.9} {-r * 0.8} {r} {-r * 1.8} c {r * 0.1} {r} {r} {r * 0.6} {r} {r * 1.8}",
    )
    :wenzel => (r * 1.1, "l {r} {-r * 1.1} l {r} {r * 1.1}")
    :joan => (r * 0.7, "q 0 {-r * 0.45} {r} {-r * 0.7} q {r} {r * 0.25} {r} {r * 0.7}")
    :lucia => (r * 0.5, "h -3 l {r + 3.0} {-r * 0.5} l {r + 3.0} {r * 0.5} h -3")
  }

  "M {x - r} {y} v {-max(height - head_height, 0.0)} {head} V {y} Z"
}

// A slim pyramid that stands on (x, y).
pub fn spike(x: F64, y: F64, width: F64, height: F64) -> Text {
  "M {x - width / 2.0} {y} L {x} {y - height} L {x + width / 2.0} {y} Z"
}

// How high the first builder's share of an interrupted part is drawn. It's kept toward the middle,
// so that both builders' work can be seen.
pub fn seam_height(frame: Frame, part: Part) -> F64 {
  min(frame.height, 96.0) * (0.22 + 0.05 * F64(part.reached))
}

// All of a frame that's below a ragged line, such as masons leave when they stop.
pub fn below_seam(frame: Frame, height: F64) -> Text {
  steps = [0.0, -0.14, -0.05, 0.12, 0.04, -0.1, 0.15]
  edge = frame.width / 2.0 + 12.0
  var path = "M {-edge} 4 V {-height}"
  for i, x in spaced_by(frame.width, 15.0) {
    path.add(" H {x} V {-height * (1.0 + steps[i % steps.size])}")
  }

  path + " H {edge} V 4 Z"
}
