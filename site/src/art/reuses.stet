// What becomes of abandoned work: scaffolding while it waits, and then perhaps something odd.
import ../rules/designs { Reuse }
import ./shapes { Frame, spaced_by, spike }

pub view Scaffolding(frame: Frame, seam: F64) {
  half = frame.width / 2.0
  top = -seam - 24.0

  <g class="scaffolding">
    for i, x in spaced_by(frame.width + 30.0, 38.0) key i {
      <path class="pole" d="M {x} 0 V {top - F64(i % 2) * 8.0}"/>
    }
    <path
      class="pole"
      d="M {-half - 6.0} {top + 12.0} H {half + 6.0} M {-half - 6.0} {-seam * 0.4} H {half + 6.0}"
    />
    <g transform="translate({half - 30.0} {top})">
      <circle class="pole" r="11"/>
      <path class="pole" d="M -11 0 h 22 M 0 -11 v 22 M -8 8 L 38 -34"/>
      <path class="line" d="M 36 -32 v 22"/>
      <rect class="masonry" x="30" y="-10" width="12" height="8"/>
    </g>
  </g>
}

// This is drawn behind the stump, which rises to `seam`.
pub view NewUse(reuse: Reuse, frame: Frame, seam: F64) {
  match reuse {
    :wine_cellar => <Infill frame={frame} class="oak"/>
    :eel_pond => <Infill frame={frame} class="water"/>
    :alehouse => <Alehouse frame={frame} seam={seam}/>
    :dovecote => <Dovecote frame={frame} seam={seam}/>
    :windmill => <Windmill seam={seam}/>
    :orchard => for i, x in spaced_by(frame.width * 0.7, 34.0) key i {
      <g transform="translate({x} {-seam * 0.7 - F64(i % 2) * 8.0})"><PearTree/></g>
    }
  }
}

// A footing is too low to show much behind its stump, so its contents are drawn in front.
pub view Contents(reuse: Reuse, frame: Frame) {
  for i, x in spaced_by(frame.width, 26.0) key i {
    if reuse == :wine_cellar {
      <circle class="cask" cx={x} cy="-11" r="9"/>
      <circle class="dark" cx={x} cy="-9" r="1.6"/>
    } else if reuse == :eel_pond {
      <path class="eel" d="M {x - 8.0} -12 q 3 -12 7 -4 t 8 -9"/>
    }
  }
}

view Infill(frame: Frame, ...rect) {
  <rect
    x={-frame.width / 2.0 - 2.0}
    y={-frame.height}
    width={frame.width + 4.0}
    height={frame.height}
    ...
  />
}

view Alehouse(frame: Frame, seam: F64) {
  half = frame.width / 2.0

  <Infill frame={frame} class="plaster"/>
  for i, x in spaced_by(frame.width, 24.0) key i {
    <path class="beam" d="M {x - 12.0} {-seam * 0.8} V {-frame.height}"/>
    if i % 2 == 0 {
      <path class="beam" d="M {x - 12.0} {-seam * 0.8} L {x + 12.0} {-frame.height}"/>
    } else {
      <rect class="lamplit" x={x - 6.0} y={-frame.height + 9.0} width="12" height="13"/>
    }
  }
  <path class="beam" d="M {-half - 2.0} {-frame.height + 2.0} H {half + 24.0}"/>
  <g transform="translate({half + 6.0} {-frame.height + 6.0})">
    <rect class="pennant" width="18" height="18" rx="2"/>
    <path class="gilt" d="M 4 4 h 8 v 2 h 3 v 6 h -3 v 2 h -8 Z"/>
  </g>
}

view Dovecote(frame: Frame, seam: F64) {
  <Infill frame={frame} class="plaster"/>
  for row in 0..4 {
    y = -frame.height + 14.0 + F64(row) * 13.0
    if y < -seam * 0.7 {
      for i, x in spaced_by(frame.width - 8.0, 13.0) key i {
        <path class="dark" d="M {x - 3.0} {y} v -4 a 3 3 0 0 1 6 0 v 4 Z"/>
      }
      <path class="line" d="M {-frame.width / 2.0} {y + 1.0} h {frame.width}"/>
    }
  }
  for i, side in [-1.0, 1.0] key i {
    <path
      class="plaster"
      d="M {side * (frame.width / 2.0 + 14.0)} {-frame.height + 14.0 + side * 9.0} q -6 -2 -11 -9 q 8 0 11 4 q 4 -6 12 -5 q -6 9 -12 10 Z"
    />
  }
}

view Windmill(seam: F64) {
  <g transform="translate(0 {-seam})">
    <path class="oak" d="M -17 {seam} L -12 -38 H 12 L 17 {seam} Z"/>
    <path class="pennant" d={spike(0.0, -38.0, 32.0, 15.0)}/>
    <g transform="translate(0 -36)">
      <g class="sails">
        for sail in 0..4 {
          <path
            class="plaster"
            transform="rotate({sail * 90})"
            d="M 0 0 V -40 h 10 v 31 H 0 M 0 -30 h 10 M 0 -20 h 10"
          />
        }
      </g>
      <circle class="dark" r="2.5"/>
    </g>
  </g>
}

pub view PearTree() {
  <path class="oak" d="M -2.5 8 V -20 h 5 V 8 Z"/>
  <path class="leaves" d="M -10 -16 a 10 10 0 0 1 -3 -19 a 13 13 0 0 1 26 0 a 10 10 0 0 1 -3 19 Z"/>
  for i, (x, y) in [(-9, -25), (1, -38), (8, -24)] key i {
    <ellipse class="gilt" cx={x} cy={y} rx="2.2" ry="3"/>
  }
}
