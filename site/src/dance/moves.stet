import ./floor { Spot, Stance, squared_up }
import ./formation { Dancer }

// One dancer's part in a call, in spots and quarter turns to the right from where they begin.
// In a couple, the dancer on the left is the beau, and the one on the right is the belle.
pub table Walk          | right: Int | forward: Int | turn: Int {
  forward_and_back      | 0          | 0            | 0
  dosado                | 0          | 0            | 0
  pass                  | 0          | 1            | 0
  turn_back             | 0          | 0            | 2
  trade_beau            | 1          | 0            | 2
  trade_belle           | -1         | 0            | -2
  sashay                | 1          | 0            | 0
  roll_across           | -1         | 0            | -4
  corner_sashay         | 1          | 1            | -1
  corner_roll           | -1         | 1            | -3
  star_boy              | 0          | 1            | 1
  star_girl             | 0          | 1            | -1
  cross_beau            | 1          | 1            | -2
  cross_belle           | -1         | 1            | -2
  chain_boy             | 0          | 0            | -4
  chain_girl            | -1         | 1            | -2
  square_2_beau         | 1          | 1            | 1
  square_2_belle        | -1         | 1            | -1
  square_3_beau         | 1          | 0            | 2
  square_3_belle        | -1         | 0            | -2
  square_4_beau         | 0          | 0            | 3
  square_4_belle        | 0          | 0            | -3
  lead_beau             | 1          | 1            | 1
  lead_belle            | 0          | 0            | 1
  line_up_beau          | 2          | 0            | 2
  line_up_belle         | 0          | 0            | 2
  line_up_outside_beau  | 1          | 1            | 4
  line_up_outside_belle | 1          | 1            | 4
  bend_out_beau         | 1          | 1            | 1
  bend_out_belle        | -1         | 1            | -1
  bend_in_beau          | 1          | 0            | 1
  bend_in_belle         | -1         | 0            | -1
  pivot_beau            | 0          | 0            | -1
  pivot_belle           | 0          | 0            | 1
  back_up_beau          | 0          | -1           | -1
  back_up_belle         | 0          | -1           | 1
  dive                  | 0          | 1            | 0
  arch_beau             | 1          | 1            | 2
  arch_belle            | -1         | 1            | -2
  step_beau             | -1         | 0            | 0
  step_belle            | 0          | 0            | 0
  step_outside_beau     | -1         | 1            | 0
  step_outside_belle    | 0          | 1            | 0
  ocean_center_beau     | 0          | 2            | 1
  ocean_center_belle    | 0          | 1            | -1
  ocean_end_beau        | 1          | 2            | 1
  ocean_end_belle       | -1         | 1            | -1
  swing_twice           | 2          | 0            | 0
  swing_first           | 1          | 0            | 2
  swing_second          | -1         | 0            | -2
  veer                  | 1          | 0            | 0
  veer_outside          | 1          | 1            | 0
  wheel_center          | 0          | 0            | 2
  wheel_end             | 2          | 0            | 2
  wheel_far_center      | 0          | 1            | 2
  wheel_far_end         | 2          | 1            | 2
  dodge                 | 1          | 0            | 0
  arc_2                 | 2          | 0            | 2
  arc_3                 | 3          | 0            | 2
  wide_arc_2            | 2          | 0            | 2
  wide_arc_3            | 3          | 0            | 2
  cross_over            | 0          | 1            | 0
}

// The ways to travel around the set, and the ways for two dancers to go around each other.
pub type Track = circle | promenade | weave | star
pub type Hold = left_arm | swing | back_to_back

// `from` and `to` are places, which count on past 7 for someone who goes a long way round.
// Places and quarters both count counterclockwise. A `mirrored` walk has left for right.
pub type Move =
  | stand
  | walk(Walk)
  | mirrored(Walk)
  | circle_four(quarters: Int)
  | round(track: Track, from: Int, to: Int)
  | turn(hold: Hold, mate: Dancer, to: Int)

// Takes a walk to the right as it is, or makes it one to the left.
pub fn Walk.going(self, to_right: Bool) -> Move {
  if to_right { :walk(self) } else { :mirrored(self) }
}

// Whether a move ends straight to one side, facing the same way or the opposite one.
pub spec fn Move.is_sideways(self) -> Bool {
  self is :stand
    or (self is :walk(walk) | :mirrored(walk) and walk.forward == 0 and walk.turn % 2 == 0)
}

pub fn Move.end(self, start: Stance) -> Stance {
  match self {
    :stand | :turn(:back_to_back, _, _) => start
    :walk(walk) => Stance {
      spot: start.toward(right: walk.right, forward: walk.forward),
      facing: start.facing.turned(walk.turn),
    }
    :mirrored(walk) => Stance {
      spot: start.toward(right: -walk.right, forward: walk.forward),
      facing: start.facing.turned(-walk.turn),
    }
    :circle_four(quarters) => circled(start, quarters)
    :round(_, _, to) | :turn(_, _, to) => squared_up(to)
  }
}

fn circled(start: Stance, quarters: Int) -> Stance {
  var spot = start.spot
  for _ in 0..quarters.floor_mod(4) { spot = Spot { x: -spot.y, y: spot.x } }
  Stance { spot, facing: start.facing.turned(-quarters) }
}
