// Footings and storeys. Their colors come from the class of the builder, in styles/stone.css.
import ../rules/builders { Builder }
import ../rules/designs { Design }
import ./shapes { Frame, arch, spaced, spaced_by }

pub view Footing(design: Design, frame: Frame) {
  (width, height) = (frame.width + 8.0, frame.height)

  <rect class="masonry" x={-width / 2.0} y={-height} width={width} height={height}/>
  match design {
    :rubble => for i, x in spaced_by(width, 13.0) key i {
      <ellipse class="shade" cx={x} cy={if i % 2 == 0 { -6 } else { -12 }} rx="6" ry="4.5"/>
    }
    :piles => for i, x in spaced_by(width, 14.0) key i {
      <rect class="oak" x={x - 3.5} y="-15" width="7" height="15"/>
    }
    else => for i, x in spaced_by(width + 8.0, 30.0) key i {
      <path class="rock" d="M {x - 16.0} 0 l 3 -13 l 9 -4 l 15 2 l 5 15 Z"/>
    }
  }
  <rect class="trim" x={-width / 2.0} y={-height} width={width} height="4"/>
}

pub view Storey(design: Design, builder: Builder, frame: Frame) {
  (width, height) = (frame.width, frame.height)
  bay = width / F64(frame.bays)

  <rect class="masonry" x={-width / 2.0} y={-height} width={width} height={height}/>
  match design {
    :arcade => for i, x in spaced_by(width - 12.0, 29.0) key i {
      <Opening d={arch(builder, x, -7.0, 18.0, height - 24.0)}/>
      <rect class="trim" x={x - 12.0} y="-9" width="24" height="4"/>
    }
    :belfry => for i, x in spaced(width - 16.0, 2) key i {
      <Opening d={arch(builder, x, -12.0, 26.0, height - 26.0)}/>
      <path
        class="gilt bell"
        d="M {x - 10.0} -24 q 4 -4 4 -12 a 6 6 0 0 1 12 0 q 0 8 4 12 h -8 a 2 3 0 0 1 -4 0 Z"
      />
    }
    :rose => for i, x in spaced(width, frame.bays) key i {
      <Rose x={x} y={-height / 2.0 + 2.0} radius={min(bay - 16.0, height - 16.0) / 2.0}/>
    }
    :glass_wall => for i, x in spaced(width, frame.bays) key i {
      <GreatWindow builder={builder} x={x} width={bay - 20.0} height={height - 18.0}/>
    }
    else => for i, x in spaced_by(width, 56.0) key i {
      <Opening d={arch(builder, x, -height * 0.36, 10.0, height * 0.34)}/>
    }
  }
  <Pilasters
    frame={frame}
    thickness={if design == :stout_wall { 13.0 } else { 7.0 }}
    is_between_bays={design != :arcade}
  />
  <rect class="trim" x={-width / 2.0 - 3.0} y={-height} width={width + 6.0} height="5"/>
}

view Opening(d: Str) {
  <path class="surround" d={d}/>
  <path class="dark" d={d}/>
}

view Pilasters(frame: Frame, thickness: F64, is_between_bays: Bool) {
  count = if is_between_bays { frame.bays } else { 1 }

  for i in 0..=count {
    x = (frame.width - 4.0) * (F64(i) / F64(count) - 0.5)
    <path
      class="shade"
      d="M {x - thickness / 2.0} 0 v {-frame.height * 0.55} l 1.5 -5 V {-frame.height} h {thickness - 3.0} V {-frame.height * 0.55 - 5.0} l 1.5 5 V 0 Z"
    />
  }
}

view Rose(x: F64, y: F64, radius: F64) {
  <g transform="translate({x} {y})">
    <circle class="trim" r={radius}/>
    <circle class="lapis" r={radius - 3.0}/>
    for petal in 0..12 {
      <ellipse
        class={if petal % 2 == 0 { "petal ruby" } else { "petal azure" }}
        transform="rotate({petal * 30})"
        cy={-radius * 0.56}
        rx={radius * 0.14}
        ry={radius * 0.3}
      />
    }
    <circle class="petal amber" r={radius * 0.24}/>
  </g>
}

view GreatWindow(builder: Builder, x: F64, width: F64, height: F64) {
  // A wide bay is divided, since a pointed arch of that width would be all head.
  lights = spaced_by(width + 6.0, 42.0)
  light_width = (width + 6.0) / F64(lights.size) - 6.0

  for i, offset in lights key i {
    outline = arch(builder, x + offset, -7.0, light_width, height)
    <path class="surround" d={outline}/>
    <path class="glass" d={outline}/>
    <path
      class="mullion"
      d="M {x + offset} -7 v {-height + 2.0} M {x + offset - light_width / 2.0} {-height * 0.45} h {light_width}"
    />
  }
}

pub view Door(builder: Builder) {
  <path class="surround" d={arch(builder, 0.0, 0.0, 20.0, 31.0)}/>
  <path class="door" d={arch(builder, 0.0, 0.0, 20.0, 31.0)}/>
  <path class="line" d="M 0 0 v -28"/>
}
