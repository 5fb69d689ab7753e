// Dancers are drawn as callers draw them: a square for a boy, a circle for a girl, and a nose.
import ../dance/formation { Dancer, Formation }
import ../motion/curve { Pose }

// North is up, which is negative in SVG.
pub view Figure(dancer: Dancer, pose: Pose, scale: F64 = 1.0) {
  <g
    class="dancer couple-{dancer.couple}"
    data-dancer={dancer.name}
    transform="translate({pose.x.to_fixed(2)} {(-pose.y).to_fixed(2)})"
  >
    <g transform="rotate({degrees(pose.heading)})" style.scale="{scale}">
      <path class="nose" d="M-.46 -.5 L0 -.95 L.46 -.5 Z"/>
      if dancer.is_boy {
        <rect class="body" x="-.62" y="-.6" width="1.24" height="1.2" rx=".18"/>
      } else {
        <circle class="body" r=".66"/>
      }
    </g>
    <text y=".32" style.scale="{scale}">"{dancer.couple}"</text>
  </g>
}

fn degrees(heading: F64) -> Int {
  ((heading * 90.0).round().to_int() else panic("a heading is finite")).floor_mod(360)
}

pub view Diagram(formation: Formation) {
  <svg class="diagram" viewBox="-4.2 -4.2 8.4 8.4" aria-hidden="true">
    for dancer in Dancer.all {
      <Figure dancer={dancer} pose={Pose.from(formation.stance(dancer))}/>
    }
  </svg>
}
