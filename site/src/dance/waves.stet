// The calls that make waves and two-faced lines, and those that are danced from them.
import ./calls { Call }
import ./floor { Stance }
import ./formation { Dancer, Formation }
import ./layout { layout_of }
import ./moves { Move, Walk }
import ./obstacles { Obstacle }
import ./ring { can_reach_mates }

pub fn step_to_a_wave(set: Formation, dancer: Dancer) -> Move {
  if layout_of(set) is :right_hand_waves | :left_hand_waves { return :stand }
  join_right_hands(set, dancer)
}

pub fn join_right_hands(set: Formation, dancer: Dancer) -> Move {
  match layout_of(set) {
    :eight_chain_thru => :walk(step_up(set.stance(dancer)))
    :facing_lines => fail Obstacle.wave_of_eight
    else => fail Obstacle.not_eight_chain_thru
  }
}

fn step_up(stance: Stance) -> Walk {
  match (stance.faces_in(), stance.has_middle_on_right()) {
    (false, true) => :step_beau
    (false, false) => :step_belle
    (true, true) => :step_outside_beau
    (true, false) => :step_outside_belle
  }
}

pub fn pass_the_ocean(set: Formation, dancer: Dancer) -> Move {
  if layout_of(set) == :eight_chain_thru { fail Obstacle.wave_of_eight }
  if layout_of(set) != :facing_lines { fail Obstacle.not_facing_lines }
  stance = set.stance(dancer)
  match (stance.spot.is_in_middle(), stance.has_partner_on_right()) {
    (true, true) => :walk(:ocean_center_beau)
    (true, false) => :walk(:ocean_center_belle)
    (false, true) => :walk(:ocean_end_beau)
    (false, false) => :walk(:ocean_end_belle)
  }
}

// Those joined by right hands trade, and then those joined by left. An end has only one hand
// joined.
pub fn swing_thru(set: Formation, dancer: Dancer) -> Move {
  is_center = set.stance(dancer).spot.is_in_middle()
  match layout_of(set) {
    :right_hand_waves => :walk(if is_center { :swing_first } else { :swing_twice })
    :left_hand_waves => :walk(if is_center { :swing_twice } else { :swing_second })
    :facing_lines => fail Obstacle.wave_of_eight
    else => fail Obstacle.no_wave_to_swing
  }
}

pub fn veer(set: Formation, dancer: Dancer, to_right: Bool) -> Move {
  if layout_of(set) != :eight_chain_thru { fail Obstacle.not_eight_chain_thru }
  walk: Walk = if set.stance(dancer).spot.is_in_middle() { :veer } else { :veer_outside }
  walk.going(to_right)
}

pub fn wheel_and_deal(set: Formation, dancer: Dancer) -> Move {
  stance = set.stance(dancer)
  match layout_of(set) {
    :two_faced_lines => wheel(stance, goes_far: not stance.faces_in())
    :lines_facing_out => wheel(stance, goes_far: stance.has_middle_on_right())
    else => fail Obstacle.no_line_to_wheel
  }
}

pub fn ferris_wheel(set: Formation, dancer: Dancer) -> Move {
  if layout_of(set) != :two_faced_lines { fail Obstacle.not_two_faced }
  wheel(set.stance(dancer), goes_far: true)
}

// A couple wheels toward the middle of its line. One that `goes_far` takes a step forward first.
fn wheel(stance: Stance, goes_far: Bool) -> Move {
  walk: Walk = match (goes_far, stance.spot.is_in_middle()) {
    (false, true) => :wheel_center
    (false, false) => :wheel_end
    (true, true) => :wheel_far_center
    (true, false) => :wheel_far_end
  }

  walk.going(stance.has_middle_on_right())
}

// Returns where all eight begin a call from. For a swing thru, those who face step to a wave.
// Right-hand waves dance a few calls as if they hadn't stepped up, and two-faced lines promenade as
// if they were facing lines.
pub fn ready_for(set: Formation, call: Call) -> Formation {
  match call {
    :swing_thru if layout_of(set) == :eight_chain_thru => stepped(set, 1)
    :pass_thru | :right_and_left_thru | :square_thru | :right_and_left_grand
      if layout_of(set) == :right_hand_waves => stepped(set, -1)
    :swing_partner | :swing_corner
      if layout_of(set) == :right_hand_waves and not can_reach_mates(set, call) => stepped(set, -1)
    :promenade if layout_of(set) == :two_faced_lines => wheeled_in(set)
    else => set
  }
}

// Has each couple that faces out wheel around on its own two spots.
fn wheeled_in(set: Formation) -> Formation {
  stances = Dancer.all.map(dancer => {
    stance = set.stance(dancer)
    if stance.faces_in() { return stance }
    Walk.trade_beau.going(stance.has_partner_on_right()).end(stance)
  })

  Formation.from(stances) else panic("partners only change places")
}

// Takes the step to a wave, or takes it back if `times` is -1. `step_up` gives the same walk from
// either end of it.
fn stepped(set: Formation, times: Int) -> Formation {
  stances = Dancer.all.map(dancer => {
    stance = set.stance(dancer)
    walk = step_up(stance)
    Stance {
      ..stance,
      spot: stance.toward(right: times * walk.right, forward: times * walk.forward),
    }
  })

  Formation.from(stances) else panic("the rows only run the other way")
}
