// Roofs, battlements, spires and domes.
import ../rules/builders { Builder }
import ../rules/designs { Design }
import ./shapes { Frame, arch, spaced, spaced_by, spike }

pub view Crown(design: Design, builder: Builder, frame: Frame) {
  match design {
    :battlement => <Battlement frame={frame}/>
    :vault => <Vault builder={builder} frame={frame}/>
    :spire => <Spire builder={builder} frame={frame}/>
    :dome => {
      count = if frame.bays > 2 { 2 } else { 1 }
      for i, x in spaced(frame.width, count) key i {
        <g transform="translate({x} 0)">
          <Dome
            builder={builder}
            radius={min(frame.width / F64(count) - 14.0, frame.height * 0.9) / 2.0}
            height={frame.height}
          />
        </g>
      }
    }
    else => <TimberRoof builder={builder} frame={frame}/>
  }
  <rect class="trim" x={-frame.width / 2.0 - 2.0} y="-4" width={frame.width + 4.0} height="4"/>
}

// A roof whose ridge is `hip` shorter at each end than its eaves.
fn pitched(frame: Frame, hip: F64) -> Text {
  half = frame.width / 2.0 + 4.0
  ridge = max(half - hip, 0.0)
  "M {-half} -3 L {-ridge} {-frame.height} H {ridge} L {half} -3 Z"
}

view Cross(y: F64) {
  <path class="gilt" d="M -1.3 {y + 1.0} v -8 h -4 v -2.6 h 4 v -4 h 2.6 v 4 h 4 v 2.6 h -4 v 8 Z"/>
}

view TimberRoof(builder: Builder, frame: Frame) {
  outline = pitched(frame, if frame.bays == 1 { frame.width } else { 22.0 })

  <path class="roof" d={outline}/>
  <path class="shingles" d={outline}/>
  for i, x in spaced(frame.width - 20.0, frame.bays) key i {
    <path class="surround" d={arch(builder, x, -12.0, 7.0, 13.0)}/>
    <path class="dark" d={arch(builder, x, -12.0, 7.0, 13.0)}/>
  }
  if frame.bays == 1 { <Cross y={-frame.height}/> }
}

view Battlement(frame: Frame) {
  half = frame.width / 2.0 + 4.0

  <path class="line" d="M 0 -20 v -34"/>
  <path class="pennant" d="M 0 -54 q 12 -3 26 5 q -13 1 -26 7 Z"/>
  for i, x in spaced_by(frame.width + 16.0, 19.0) key i {
    <rect class="masonry" x={x - 5.5} y={-frame.height} width="11" height="13"/>
  }
  <rect class="masonry" x={-half} y="-19" width={half * 2.0} height="17"/>
  for i, x in spaced_by(frame.width, 12.0) key i {
    <rect class="dark" x={x - 1.5} y="-11" width="3" height="6"/>
  }
}

view Vault(builder: Builder, frame: Frame) {
  bay = frame.width / F64(frame.bays)

  for i, x in spaced_by(frame.width - 20.0, 9.0) key i {
    <path class="gilt" d={spike(x, -frame.height, 6.0, 7.0)}/>
  }
  <path class="lead" d={pitched(frame, 14.0)}/>
  for i, x in spaced(frame.width, frame.bays) key i {
    <path class="masonry" d={spike(x, -3.0, bay - 10.0, 42.0)}/>
    <path class="glass" d={arch(builder, x, -8.0, 11.0, 19.0)}/>
  }
  for i in 0..=frame.bays {
    <Pinnacle x={(frame.width - 4.0) * (F64(i) / F64(frame.bays) - 0.5)} height={44.0}/>
  }
}

view Pinnacle(x: F64, height: F64) {
  <rect class="shade" x={x - 3.5} y={-height / 2.0} width="7" height={height / 2.0}/>
  <path class="trim" d={spike(x, -height / 2.0, 10.0, height / 2.0)}/>
}

view Spire(builder: Builder, frame: Frame) {
  base = min(frame.width - 22.0, frame.height * 0.5)

  for step in 1..9 {
    (x, y) = (base / 2.0 * (1.0 - F64(step) / 9.0) + 1.0, -frame.height * F64(step) / 9.0)
    <circle class="trim" cx={x} cy={y} r="2.6"/>
    <circle class="trim" cx={-x} cy={y} r="2.6"/>
  }
  <path class="masonry" d={spike(0.0, 0.0, base, frame.height)}/>
  <path class="facet" d="M {base / 5.0} 0 L 0 {-frame.height} L {base / 2.0} 0 Z"/>
  <path class="trim" d={spike(0.0, -3.0, 30.0, 50.0)}/>
  <path class="dark" d={arch(builder, 0.0, -7.0, 9.0, 21.0)}/>
  <Pinnacle x={-frame.width / 2.0 + 5.0} height={46.0}/>
  <Pinnacle x={frame.width / 2.0 - 5.0} height={46.0}/>
  <Cross y={-frame.height}/>
}

view Dome(builder: Builder, radius: F64, height: F64) {
  (drum, top) = (-height * 0.26, -height * 0.84)

  <rect class="trim" x="-6" y={top - 11.0} width="12" height="14"/>
  <rect class="dark" x="-2" y={top - 8.0} width="4" height="7"/>
  <path class="roof" d={spike(0.0, top - 11.0, 16.0, height + top - 9.0)}/>
  for i, share in [1.0, 0.68, 0.26] key i {
    r = radius * share
    <path
      class={if i == 0 { "roof" } else { "mullion" }}
      d="M {-r} {drum} C {-r} {top * 0.8} {-r * 0.4} {top} 0 {top} C {r * 0.4} {top} {r} {top * 0.8} {r} {drum}"
    />
  }
  <rect class="masonry" x={-radius} y={drum} width={radius * 2.0} height={-drum}/>
  for i, x in spaced_by(radius * 2.0, 20.0) key i {
    <path class="dark" d={arch(builder, x, -7.0, 7.0, -drum - 11.0)}/>
  }
  <rect class="trim" x={-radius - 3.0} y={drum - 3.0} width={radius * 2.0 + 6.0} height="4"/>
  <Cross y={-height}/>
}
