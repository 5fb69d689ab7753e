// The formations that the calls for waves and two-faced lines have to tell apart.
import ./floor { Stance }
import ./formation { Dancer, Formation }

pub type Layout =
  | eight_chain_thru
  | facing_lines
  | lines_facing_out
  | right_hand_waves
  | left_hand_waves
  | two_faced_lines
  | other

pub fn layout_of(set: Formation) -> Layout {
  if set.shape == :square { return :other }
  if set.is_in_lines() { return layout_of_lines(set) }
  if Dancer.all.any(dancer => set.is_in_line(dancer)) { return :other }
  if everyone(set, it => it.faces_in() != it.spot.is_in_middle()) {
    :eight_chain_thru
  } else {
    :other
  }
}

fn layout_of_lines(set: Formation) -> Layout {
  if everyone(set, it => it.faces_in()) { return :facing_lines }
  if everyone(set, it => not it.faces_in()) { return :lines_facing_out }
  if everyone(set, it => it.has_partner_on_right()) { return :right_hand_waves }
  if everyone(set, it => not it.has_partner_on_right()) { return :left_hand_waves }
  is_clockwise = set.stance(:boy_1).has_middle_on_right()
  if everyone(set, it => it.has_middle_on_right() == is_clockwise) { return :two_faced_lines }
  :other
}

fn everyone(set: Formation, holds: fn(Stance) -> Bool) -> Bool {
  Dancer.all.all(dancer => holds(set.stance(dancer)))
}
