// The calls that make waves and two-faced lines, and those that are danced from them.
import ./calls { Call }
import ./floor { Stance }
import ./formation { Dancer, Formation }
import ./layout { layout_of }
import ./moves { Move, Walk }
import ./obstacles { Obstacle }

pub fn step_to_a_wave(set: Formation, dancer: Dancer) -> Move {
  if layout_of(set) is :right_hand_waves | :left_hand_waves { return :stand }
  join_right_hands(set, dancer)
}

pub fn join_right_hands(set: Formation, dancer: Dancer) -> Move {
  match layout_of(set) {
    :eight_chain_thru => :walk(step_up(set.stance(dancer)))
    :facing_lines => fail Obstacle.wave_of_eight
    else => fail Obstacle.not_eight_chain_thru
  }
}

fn step_up(stance: Stance) -> Walk {
  match (stance.faces_in(), stance.has_middle_on_right()) {
    (false, true) => :step_beau
    (false, false) => :step_belle
    (true, true) => :step_outside_beau
    (true, false) => :step_outside_belle
  }
}

pub fn pass_the_ocean(set: Formation, dancer: Dancer) -> Move {
  if layout_of(set) == :eight_chain_thru { fail Obstacle.wave_of_eight }
  if layout_of(set) != :facing_lines { fail Obstacle.not_facing_lines }
  stance = set.stance(dancer)
  match (stance.spot.is_center(), stance.has_partner_on_right()) {
    (true, true) => :walk(:ocean_center_beau)
    (true, false) => :walk(:ocean_center_belle)
    (false, true) => :walk(:ocean_end_beau)
    (false, false) => :walk(:ocean_end_belle)
  }
}

// Those joined by right hands trade, and then those joined by left. An end has only one hand
// joined.
pub fn swing_thru(set: Formation, dancer: Dancer) -> Move {
  is_center = set.stance(dancer).spot.is_center()
  match layout_of(set) {
    :right_hand_waves => :walk(if is_center { :swing_first } else { :swing_twice })
    :left_hand_waves => :walk(if is_center { :swing_twice } else { :swing_second })
    :facing_lines => fail Obstacle.wave_of_eight
    else => fail Obstacle.no_wave_to_swing
  }
}

// Returns where all eight begin a call from. For a swing thru, those who face step to a wave, and
// right-hand waves dance a few calls as if they hadn't stepped up.
pub fn ready_for(set: Formation, call: Call) -> Formation {
  match call {
    :swing_thru if layout_of(set) == :eight_chain_thru => stepped(set, 1)
    :pass_thru | :right_and_left_thru | :square_thru | :right_and_left_grand
      if layout_of(set) == :right_hand_waves => stepped(set, -1)
    else => set
  }
}

// Takes the step to a wave, or takes it back if `times` is -1. `step_up` gives the same walk from
// either end of it.
fn stepped(set: Formation, times: Int) -> Formation {
  stances = Dancer.all.map(dancer => {
    stance = set.stance(dancer)
    walk = step_up(stance)
    Stance {
      ..stance,
      spot: stance.toward(right: times * walk.right, forward: times * walk.forward),
    }
  })

  Formation.from(stances) else panic("the rows only run the other way")
}
