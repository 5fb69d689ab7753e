// Each dancer finds their own part in a call by looking around, as real ones do. So a call works
// from any formation that gives them what they need, and otherwise fails with what's missing.
import ./calls { Quarters, Step }
import ./formation { Dancer }
import ./group { Group }
import ./lines
import ./moves { Move, Walk }
import ./obstacles { Obstacle }
import ./ring
import ./waves

pub fn part(group: Group, dancer: Dancer, step: Step) -> Move fails Obstacle {
  set = group.formation
  if set.shape == :square and step.who == :everybody {
    if step.call == :dosado { return ring.dosado_partner(set, dancer) }
    if step.call.reach == :across { fail Obstacle.all_four_cross }
  }

  match step.call {
    :circle_left => ring.circle(group, dancer, step, :left)
    :circle_right => ring.circle(group, dancer, step, :right)
    :forward_and_back => :walk(:forward_and_back)
    :dosado => face_to_face(group, dancer, :dosado)
    :pass_thru => face_to_face(group, dancer, :pass)
    :trade if set.is_in_lines() => lines.trade(group, dancer)
    :partner_trade | :trade => as_couple(group, dancer, :trade_beau, :trade_belle)
    :u_turn_back => :walk(:turn_back)
    :california_twirl => as_normal_couple(group, dancer, :trade_beau, :trade_belle)
    :rollaway if step.across_corners => ring.roll_across_corners(set, dancer)
    :rollaway => as_couple(group, dancer, :sashay, :roll_across)
    :star_thru => star_thru(group, dancer)
    :right_and_left_thru => as_facing_couples(group, dancer, :cross_beau, :cross_belle)
    :ladies_chain => ladies_chain(group, dancer)
    :square_thru => square_thru(group, dancer, step.quarters)
    :lead_right => as_facing_couples(group, dancer, :lead_beau, :lead_belle)
    :circle_to_a_line => circle_to_a_line(group, dancer)
    :bend_the_line => bend_the_line(group, dancer)
    :dive_thru => dive_thru(group, dancer)
    :trade_by => trade_by(group, dancer)
    :four_ladies_chain => ring.four_ladies_chain(group, dancer)
    :dosado_partner => ring.dosado_partner(set, dancer)
    :dosado_corner => ring.dosado_corner(set, dancer)
    :swing_partner => ring.swing_partner(set, dancer, step)
    :swing_corner => ring.swing_corner(set, dancer)
    :allemande_left => ring.allemande_left(set, dancer)
    :right_and_left_grand => ring.right_and_left_grand(set, dancer)
    :promenade => ring.promenade(group, dancer, step)
    :step_to_a_wave => waves.step_to_a_wave(set, dancer)
    :dosado_to_a_wave => waves.join_right_hands(set, dancer)
    :pass_the_ocean => waves.pass_the_ocean(set, dancer)
    :swing_thru => waves.swing_thru(set, dancer)
    :veer_left => waves.veer(set, dancer, to_right: false)
    :veer_right => waves.veer(set, dancer, to_right: true)
    :run => lines.run(group, dancer)
    :circulate => lines.circulate(set, dancer)
    :couples_circulate => lines.couples_circulate(set, dancer)
    :wheel_and_deal => waves.wheel_and_deal(set, dancer)
    :ferris_wheel => waves.ferris_wheel(set, dancer)
  }
}

fn face_to_face(group: Group, dancer: Dancer, walk: Walk) -> Move {
  _ = group.opposite(dancer)
  :walk(walk)
}

fn as_couple(group: Group, dancer: Dancer, beau: Walk, belle: Walk) -> Move {
  :walk(if group.couple(dancer).beau == dancer { beau } else { belle })
}

fn as_normal_couple(group: Group, dancer: Dancer, boy: Walk, girl: Walk) -> Move {
  if not group.couple(dancer).is_normal() { fail Obstacle.girl_not_on_right }
  as_couple(group, dancer, boy, girl)
}

fn as_facing_couples(group: Group, dancer: Dancer, beau: Walk, belle: Walk) -> Move {
  _ = group.opposite(dancer)
  as_couple(group, dancer, beau, belle)
}

fn star_thru(group: Group, dancer: Dancer) -> Move {
  if group.opposite(dancer).is_boy == dancer.is_boy { fail Obstacle.not_boy_and_girl }
  :walk(if dancer.is_boy { :star_boy } else { :star_girl })
}

fn ladies_chain(group: Group, dancer: Dancer) -> Move {
  _ = group.opposite(dancer)
  as_normal_couple(group, dancer, :chain_boy, :chain_girl)
}

fn square_thru(group: Group, dancer: Dancer, hands: Quarters) -> Move {
  match hands {
    1 => as_facing_couples(group, dancer, :pass, :pass)
    2 => as_facing_couples(group, dancer, :square_2_beau, :square_2_belle)
    3 => as_facing_couples(group, dancer, :square_3_beau, :square_3_belle)
    else => as_facing_couples(group, dancer, :square_4_beau, :square_4_belle)
  }
}

// Where a dancer stands in a row of four, and whether they look toward the middle of the set.
type Post = center_in | center_out | end_in | end_out

fn post(group: Group, dancer: Dancer) -> Post {
  stance = group.formation.stance(dancer)
  match (stance.spot.is_in_middle(), stance.faces_in()) {
    (true, true) => :center_in
    (true, false) => :center_out
    (false, true) => :end_in
    (false, false) => :end_out
  }
}

fn post_in_column(group: Group, dancer: Dancer) -> Post? {
  if group.formation.shape == :square or group.formation.is_in_line(dancer) { return none }
  post(group, dancer)
}

fn circle_to_a_line(group: Group, dancer: Dancer) -> Move {
  match post_in_column(group, dancer) {
    some(:center_out) => as_facing_couples(group, dancer, :line_up_beau, :line_up_belle)
    some(:end_in) => as_facing_couples(group, dancer, :line_up_outside_beau, :line_up_outside_belle)
    else => fail Obstacle.not_facing_outsides
  }
}

fn dive_thru(group: Group, dancer: Dancer) -> Move {
  match post_in_column(group, dancer) {
    some(:center_out) => as_normal_couple(group, dancer, :arch_beau, :arch_belle)
    some(:end_in) => :walk(:dive)
    else => fail Obstacle.not_facing_outsides
  }
}

fn trade_by(group: Group, dancer: Dancer) -> Move {
  match post_in_column(group, dancer) {
    some(:center_in) => face_to_face(group, dancer, :pass)
    some(:end_out) => as_couple(group, dancer, :trade_beau, :trade_belle)
    else => fail Obstacle.not_trade_by
  }
}

fn bend_the_line(group: Group, dancer: Dancer) -> Move {
  if not group.formation.is_in_line(dancer) { fail Obstacle.not_in_lines }
  match post(group, dancer) {
    :end_out => as_couple(group, dancer, :bend_out_beau, :bend_out_belle)
    :end_in => as_couple(group, dancer, :bend_in_beau, :bend_in_belle)
    :center_out => as_couple(group, dancer, :pivot_beau, :pivot_belle)
    :center_in => as_couple(group, dancer, :back_up_beau, :back_up_belle)
  }
}
