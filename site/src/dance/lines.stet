// The calls that can be given to half of each line.
import ./formation { Dancer, Formation }
import ./group { Group }
import ./layout { layout_of }
import ./moves { Move, Walk }
import ./obstacles { Obstacle }

// Unlike other calls, this has a part for those who aren't named. They slide out of the way.
pub fn run(group: Group, dancer: Dancer) -> Move {
  set = group.formation
  if not set.is_in_lines() { fail Obstacle.not_in_lines }
  stance = set.stance(dancer)
  to_right = stance.has_partner_on_right()
  partner = set.dancer_at(stance.toward(right: if to_right { 1 } else { -1 }))
    else panic("a line has no gap")
  if group.members.has(dancer) == group.members.has(partner) { fail Obstacle.not_one_runner }
  if group.members.has(dancer) { return Walk.trade_beau.going(to_right) }
  walk: Walk = if set.stance(partner).facing == stance.facing { :sashay } else { :dodge }
  walk.going(to_right)
}

pub fn trade(group: Group, dancer: Dancer) -> Move {
  stance = group.formation.stance(dancer)
  others = [-3, -2, -1, 1, 2, 3].filter_map(right => {
    group.member_at(stance.toward(right: right)).map(mate => (mate, right))
  })

  [(mate, right)] = others else fail Obstacle.not_two_traders
  faces_same_way = group.formation.stance(mate).facing == stance.facing
  if faces_same_way and right == -1 { return :walk(:trade_belle) }

  // Two who meet pass right shoulders, so the one who's going right goes wide.
  arc(right.abs(), faces_same_way and right > 0).going(right > 0)
}

table arc(spots: Int, is_wide: Bool) -> Walk {
  1 | _     => :trade_beau
  2 | false => :arc_2
  2 | true  => :wide_arc_2
  _ | false => :arc_3
  _ | true  => :wide_arc_3
}

// Those who face in cross to the other line, and the others go round to the far side of their own.
pub fn circulate(set: Formation, dancer: Dancer) -> Move {
  if layout_of(set) is not (:right_hand_waves | :left_hand_waves | :two_faced_lines) {
    fail Obstacle.no_path_to_circulate
  }

  stance = set.stance(dancer)
  if stance.faces_in() { return :walk(:cross_over) }
  walk: Walk = if stance.spot.is_in_middle() { :trade_beau } else { :wide_arc_3 }
  walk.going(stance.has_middle_on_right())
}

pub fn couples_circulate(set: Formation, dancer: Dancer) -> Move {
  if layout_of(set) != :two_faced_lines { fail Obstacle.not_two_faced }
  circulate(set, dancer)
}
