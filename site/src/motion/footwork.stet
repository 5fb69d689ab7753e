import ../dance/moves { Walk }

// A point on the way, as spots to the right, spots forward and quarter turns from where a walk
// began.
pub type Waypoint = (F64, F64, F64)

// Dancers pass right shoulders, so each veers to the left.
const passing: Waypoint = (-0.25, 0.5, 0.0)
const across: Waypoint = (0.0, 1.0, 0.0)

// This is halfway through a turn by the right hand.
const by_the_right: Waypoint = (0.5, 0.28, 1.0)

const square_beau: List<Waypoint> = [
  passing,
  (0.0, 1.0, 0.5),
  (0.5, 1.25, 1.0),
  (1.0, 1.0, 1.5),
  (1.25, 0.5, 2.0),
  (1.0, 0.0, 2.5),
  (0.5, -0.25, 3.0),
]

const square_belle: List<Waypoint> = [
  passing,
  (0.0, 1.0, -0.5),
  (-0.5, 0.75, -1.0),
  (-1.0, 1.0, -1.5),
  (-0.75, 0.5, -2.0),
  (-1.0, 0.0, -2.5),
  (-0.5, 0.25, -3.0),
]

// Returns the points between a walk's start and its end, evenly spaced in time. The end isn't
// here, so that a dancer can't be drawn arriving anywhere but where the rules put them.
pub fn waypoints(walk: Walk, has_room: Bool) -> List<Waypoint> {
  match walk {
    :forward_and_back => [(0.0, if has_room { 0.55 } else { 0.15 }, 0.0)]
    :dosado => [passing, (0.0, 0.85, 0.0), (0.25, 0.5, 0.0)]
    :pass | :star_boy => [passing]
    :star_girl => [(-0.25, 0.5, -0.4)]
    :trade_beau => [by_the_right]
    :trade_belle => [(-0.5, -0.25, -1.0)]
    :sashay => [(0.5, -0.3, 0.0)]
    :roll_across => [(-0.5, 0.3, -2.0)]
    :corner_sashay => [(0.7, 0.3, -0.5)]
    :corner_roll => [(-0.3, 0.7, -1.5)]
    :cross_beau => [passing, across, (0.5, 0.72, -1.0)]
    :cross_belle => [passing, across, (-0.5, 1.28, -1.0)]
    :chain_boy => [(0.4, -0.25, -0.6), (0.8, 0.0, -2.0), (0.5, 0.28, -3.0)]
    :chain_girl => [(-0.8, 0.48, 0.0), (-0.2, 1.0, 0.0), (-0.5, 1.28, -1.0)]
    :square_2_beau => square_beau[..3]
    :square_3_beau => square_beau[..5]
    :square_4_beau => square_beau
    :square_2_belle => square_belle[..3]
    :square_3_belle => square_belle[..5]
    :square_4_belle => square_belle
    :lead_beau => [(0.7, 0.3, 0.5)]
    :lead_belle => [(0.12, -0.1, 0.5)]
    :line_up_beau => [(0.0, 1.0, 1.0), (1.0, 1.0, 2.0), (1.8, 0.8, 2.0)]
    :line_up_belle => [(-1.0, 0.0, 1.0), (-1.0, 1.0, 2.0), (-0.2, 0.8, 2.0)]
    :line_up_outside_beau => [(0.0, 1.0, 1.0), (1.0, 1.0, 2.0), (1.1, 0.25, 3.6)]
    :line_up_outside_belle => [(-1.0, 0.0, 1.0), (-1.0, 1.0, 2.0), (0.5, 0.85, 3.0)]
    :bend_out_beau => [(0.3, 0.7, 0.5)]
    :bend_out_belle => [(-0.3, 0.7, -0.5)]
    :bend_in_beau => [(0.45, 0.15, 0.5)]
    :bend_in_belle => [(-0.45, 0.15, -0.5)]
    :dive => [(0.0, 0.5, 0.0), (0.0, 0.9, 0.0), across]
    :arch_beau => [(-0.55, 0.5, 0.0), across, (0.5, 1.35, 1.0)]
    :arch_belle => [(0.55, 0.5, 0.0), across, (-0.5, 0.8, -1.0)]
    :step_beau | :step_belle | :step_outside_beau | :step_outside_belle => [passing]
    :ocean_center_beau | :ocean_end_beau => square_beau[..3]
    :ocean_center_belle | :ocean_end_belle => square_belle[..3]
    :swing_twice => [by_the_right, (1.0, 0.0, 2.0), (1.5, -0.28, 1.0)]
    :swing_first => [by_the_right, (1.0, 0.0, 2.0), (1.0, 0.0, 2.0)]
    :swing_second => [(0.0, 0.0, 0.0), (0.0, 0.0, 0.0), (-0.5, 0.28, -1.0)]
    :veer => [(0.8, 0.2, 0.0)]
    :veer_outside => [(0.8, 0.3, 0.0)]
    :wheel_center => [(0.0, 0.1, 0.0), (-0.1, -0.1, 0.5), (0.0, -0.3, 1.0), (0.1, -0.2, 1.5)]
    :wheel_end => [(0.0, 0.1, 0.0), (0.4, 0.3, 0.5), (1.0, 0.3, 1.0), (1.6, 0.25, 1.5)]
    :wheel_far_center => [(0.0, 0.5, 0.0), (-0.1, 0.7, 0.5), (0.0, 0.75, 1.0), (0.1, 0.8, 1.5)]
    :wheel_far_end => [(0.0, 0.5, 0.0), (0.4, 1.15, 0.5), (1.0, 1.3, 1.0), (1.6, 1.25, 1.5)]
    :dodge => [(0.5, 0.2, 0.0)]
    :arc_2 => [(0.3, 0.35, 0.7), (1.0, 0.42, 1.0), (1.7, 0.35, 1.3)]
    :arc_3 => [(0.55, 0.4, 0.8), (1.5, 0.42, 1.0), (2.45, 0.4, 1.2)]
    :wide_arc_2 => [(0.2, 0.6, 0.5), (1.0, 0.85, 1.0), (1.8, 0.6, 1.5)]
    :wide_arc_3 => [(0.45, 0.65, 0.6), (1.5, 0.85, 1.0), (2.55, 0.65, 1.4)]
    :turn_back | :pivot_beau | :pivot_belle | :back_up_beau | :back_up_belle | :cross_over => []
  }
}
