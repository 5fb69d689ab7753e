// Dancers are drawn as callers draw them: a square for a boy, a circle for a girl, and a nose.
import ../dance/formation { Dancer, Formation }

// `heading` is in quarter turns clockwise from north. North is up, which is negative in SVG.
pub view Figure(dancer: Dancer, x: F64, y: F64, heading: F64) {
  <g
    class="dancer couple-{dancer.couple}"
    data-dancer={dancer.name}
    transform="translate({x.to_fixed(2)} {(0.0 - y).to_fixed(2)})"
  >
    <g transform="rotate({(heading * 90.0).to_fixed(0)})">
      <path class="nose" d="M-.46 -.5 L0 -.95 L.46 -.5 Z"/>
      if dancer.is_boy {
        <rect class="body" x="-.62" y="-.6" width="1.24" height="1.2" rx=".18"/>
      } else {
        <circle class="body" r=".66"/>
      }
    </g>
    <text y=".32">"{dancer.couple}"</text>
  </g>
}

pub view Diagram(formation: Formation) {
  <svg class="diagram" viewBox="-4.2 -4.2 8.4 8.4" aria-hidden="true">
    for dancer in Dancer.all {
      stance = formation.stance(dancer)
      <Figure
        dancer={dancer}
        x={F64(stance.spot.x)}
        y={F64(stance.spot.y)}
        heading={F64(Int(stance.facing))}
      />
    }
  </svg>
}
