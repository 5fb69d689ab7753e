// The calls that are danced around the set. All but a dosado end squared up, facing in.
import ./calls { Call, Step }
import ./formation { Dancer, Formation }
import ./group { Group }
import ./moves { Hold, Move }
import ./obstacles { Obstacle }

// Someone who faces in has the next place counterclockwise on their right.
pub table Way | places: Int {
  left        | -1
  right       | 1
}

pub fn circle(group: Group, dancer: Dancer, step: Step, way: Way) -> Move {
  set = group.formation
  if not set.stance(dancer).faces_in() { fail Obstacle.facing_out }
  if step.who != :everybody {
    if not set.stance(dancer).spot.is_in_middle() { fail Obstacle.no_circle }
    return :circle_four(way.places * step.quarters)
  }

  if not is_on_rim(set, dancer) { fail Obstacle.no_circle }

  // The couples in a line straddle the square's corners, so they go one place on to square up.
  from = set.place(dancer)
  extra = if set.shape == :square { 0 } else { -1 }
  :round(:circle, from, from + extra + 2 * way.places * step.quarters)
}

pub fn four_ladies_chain(group: Group, dancer: Dancer) -> Move {
  set = group.formation
  if set.shape != :square { fail Obstacle.not_in_square }
  if not set.stance(dancer).faces_in() { fail Obstacle.facing_out }
  if not group.couple(dancer).is_normal() { fail Obstacle.girl_not_on_right }
  if dancer.is_boy { return :walk(:chain_boy) }
  :round(:star, set.place(dancer), set.place(dancer) - 4)
}

// No script is refused this, since anywhere else "girls rollaway" is a step with partners.
pub fn roll_across_corners(set: Formation, dancer: Dancer) -> Move {
  if not set.is_sashayed_square() { fail Obstacle.no_corner }
  :walk(if dancer.is_boy { :corner_sashay } else { :corner_roll })
}

pub fn dosado_partner(set: Formation, dancer: Dancer) -> Move {
  mate = if set.shape == :square { beside(set, dancer) } else { partner(set, dancer) }
  dosado(set, dancer, mate)
}

pub fn dosado_corner(set: Formation, dancer: Dancer) -> Move {
  dosado(set, dancer, corner(set, dancer))
}

fn dosado(set: Formation, dancer: Dancer, mate: Dancer) -> Move {
  if set.shape == :square and not set.stance(dancer).faces_in() { fail Obstacle.facing_out }
  :turn(:back_to_back, mate, set.place(dancer))
}

pub fn allemande_left(set: Formation, dancer: Dancer) -> Move {
  boy = if dancer.is_boy { dancer } else { set.neighbor(dancer, -1) }
  :turn(:left_arm, corner(set, dancer), place_with(set, dancer, boy))
}

pub fn swing_corner(set: Formation, dancer: Dancer) -> Move {
  swing(set, dancer, corner(set, dancer))
}

pub fn swing_partner(set: Formation, dancer: Dancer, step: Step) -> Move {
  if step.who is :boys | :girls { fail Obstacle.not_boy_and_girl }
  if set.shape == :square { return swing(set, dancer, beside(set, dancer)) }
  if step.who != :everybody { fail Obstacle.takes_all_eight }
  swing(set, dancer, partner(set, dancer))
}

// Whether everyone can find the corner or the partner that a swing is with.
pub fn can_reach_mates(set: Formation, call: Call) -> Bool {
  Dancer.all.all(dancer => {
    _ = (if call == :swing_corner { corner(set, dancer) } else { partner(set, dancer) }) catch _ {
      return false
    }

    true
  })
}

fn swing(set: Formation, dancer: Dancer, mate: Dancer) -> Move {
  if mate.is_boy == dancer.is_boy { fail Obstacle.not_boy_and_girl }
  :turn(:swing, mate, place_with(set, dancer, if dancer.is_boy { dancer } else { mate }))
}

// Partners go opposite ways, and meet again on the far side.
pub fn right_and_left_grand(set: Formation, dancer: Dancer) -> Move {
  mate = partner(set, dancer)
  to = if dancer.is_boy {
    place_with(set, dancer, dancer) + 4
  } else {
    place_with(set, dancer, mate) - 4
  }

  :round(:weave, set.place(dancer), to)
}

// A whole promenade ends at the boy's home. If that's less than a quarter away, they go round
// again.
pub fn promenade(group: Group, dancer: Dancer, step: Step) -> Move {
  set = group.formation
  if step.who != :everybody and set.shape != :square { fail Obstacle.not_in_square }
  if not is_on_rim(set, dancer) { fail Obstacle.no_circle }
  if not set.stance(dancer).faces_in() { fail Obstacle.facing_out }
  couple = group.couple(dancer)
  if not couple.is_normal() { fail Obstacle.girl_not_on_right }

  from = set.place(dancer)
  if step.quarters < 4 {
    return :round(:promenade, from, place_with(set, dancer, couple.beau) + 4)
  }

  is_in_order = set.neighbor(couple.beau, 2).couple == couple.beau.couple % 4 + 1
  if step.who == :everybody and not is_in_order { fail Obstacle.out_of_order }
  distance = (Int(couple.beau) - set.place(couple.beau)).floor_mod(8)
  :round(:promenade, from, from + if distance < 2 { distance + 8 } else { distance })
}

fn is_on_rim(set: Formation, dancer: Dancer) -> Bool {
  set.shape == :square or set.is_in_line(dancer)
}

// Returns the other dancer on the same side of the square.
fn beside(set: Formation, dancer: Dancer) -> Dancer {
  set.neighbor(dancer, if set.place(dancer) % 2 == 0 { 1 } else { -1 })
}

// A boy's corner is the next girl clockwise, and his partner is the next one counterclockwise.
fn corner(set: Formation, dancer: Dancer) -> Dancer {
  within_reach(set, dancer, if dancer.is_boy { :left } else { :right }) else fail Obstacle.no_corner
}

fn partner(set: Formation, dancer: Dancer) -> Dancer {
  within_reach(set, dancer, if dancer.is_boy { :right } else { :left })
    else fail Obstacle.no_partner
}

// A dancer will turn a quarter to find someone, but won't look behind them.
fn within_reach(set: Formation, dancer: Dancer, way: Way) -> Dancer? {
  other = set.neighbor(dancer, way.places)
  is_behind = set.stance(dancer).has_back_to(set.stance(other).spot)
  if other.is_boy == dancer.is_boy or is_behind { none } else { other }
}

// Returns where a dancer squares up, on the side that's nearest to `boy`. It's numbered so that the
// way there from their own place is the short one.
fn place_with(set: Formation, dancer: Dancer, boy: Dancer) -> Int {
  place = set.place(boy) / 2 * 2 + if dancer.is_boy { 0 } else { 1 }
  from = set.place(dancer)
  from + (place - from + 4).floor_mod(8) - 4
}
