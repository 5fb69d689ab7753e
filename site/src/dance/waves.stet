// The calls that make waves and two-faced lines, and those that are danced from them.
import ./floor { Stance }
import ./formation { Dancer, Formation }
import ./layout { layout_of }
import ./moves { Move, Walk }
import ./obstacles { Obstacle }

pub fn step_to_a_wave(set: Formation, dancer: Dancer) -> Move {
  if layout_of(set) is :right_hand_waves | :left_hand_waves { return :stand }
  join_right_hands(set, dancer)
}

pub fn join_right_hands(set: Formation, dancer: Dancer) -> Move {
  match layout_of(set) {
    :eight_chain_thru => :walk(step_up(set.stance(dancer)))
    :facing_lines => fail Obstacle.wave_of_eight
    else => fail Obstacle.not_eight_chain_thru
  }
}

fn step_up(stance: Stance) -> Walk {
  match (stance.faces_in(), stance.has_middle_on_right()) {
    (false, true) => :step_beau
    (false, false) => :step_belle
    (true, true) => :step_outside_beau
    (true, false) => :step_outside_belle
  }
}

pub fn pass_the_ocean(set: Formation, dancer: Dancer) -> Move {
  if layout_of(set) == :eight_chain_thru { fail Obstacle.wave_of_eight }
  if layout_of(set) != :facing_lines { fail Obstacle.not_facing_lines }
  stance = set.stance(dancer)
  match (stance.spot.is_center(), stance.has_partner_on_right()) {
    (true, true) => :walk(:ocean_center_beau)
    (true, false) => :walk(:ocean_center_belle)
    (false, true) => :walk(:ocean_end_beau)
    (false, false) => :walk(:ocean_end_belle)
  }
}
