// Buttresses, which are drawn from the ground up and in front of their site. Those at the corners
// are seen from the side, and those between the bays end on, where no neighbor can hide them.
import ./shapes { Frame, spike }

// Where one bay meets the next.
fn bay_lines(frame: Frame) -> List<F64> {
  List.filled_by(frame.bays - 1, i => frame.width * (F64(i + 1) / F64(frame.bays) - 0.5))
}

pub view Buttresses(frame: Frame) {
  (wall, top) = (frame.width / 2.0, -frame.height)

  for side in [-1, 1] {
    <g transform="scale({side} 1) translate({wall} 0)">
      <path
        class="masonry"
        d="M -9 0 V {top} h 9 l 7 10 V {top * 0.62} l 6 8 V {top * 0.3} l 6 8 V 0 Z"
      />
      <path class="trim" d="M -10 {top} h 11 l 8 11 h -19 Z"/>
      <path class="trim" d="M -10 {top * 0.62} h 18 l 7 8 h -25 Z"/>
      <path class="trim" d="M -10 {top * 0.3} h 24 l 7 8 h -31 Z"/>
    </g>
  }
  for i, x in bay_lines(frame) key i {
    <rect class="masonry" x={x - 6.0} y={top} width="12" height={frame.height}/>
    <rect class="masonry" x={x - 8.5} y={top * 0.45} width="17" height={frame.height * 0.45}/>
    <path class="trim" d="M {x - 6.0} {top} h 12 l 2 9 h -16 Z"/>
    <path class="trim" d="M {x - 7.0} {top * 0.45 - 3.0} h 14 l 3 8 h -20 Z"/>
  }
}

// `propped` is how high the first set reaches, which these must leave in sight.
pub view FlyingButtresses(frame: Frame, propped: F64) {
  (wall, top) = (frame.width / 2.0, -frame.height)
  shoulder = top + 30.0

  for side in [-1, 1] {
    <g transform="scale({side} 1) translate({wall} 0)">
      <path
        class="masonry"
        d="M -7 {top} L 26 {shoulder} v 40 Q 22 {top + 22.0} -7 {top + 19.0} Z"
      />
      <path class="trim" d="M -7 {top - 4.0} L 26 {shoulder - 4.0} v 5 L -7 {top + 1.0} Z"/>
      <rect class="masonry" x="23" y={shoulder - 8.0} width="12" height={8.0 - shoulder}/>
      <path class="trim" d={spike(29.0, shoulder - 8.0, 15.0, 24.0)}/>
    </g>
  }
  for i, x in bay_lines(frame) key i {
    <rect class="masonry" x={x - 5.0} y={top + 12.0} width="10" height={-top - 12.0 - propped}/>
    <path class="trim" d={spike(x, top + 12.0, 14.0, 24.0)}/>
  }
}
