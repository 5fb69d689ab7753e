// Each sketch here was worked out by hand, from the call's definition.
import ../helpers/scripts { to_box, to_lines, underlined }
import ../helpers/steps { after, all, centers, dance, heads, steps_of }
import ./formation { home }

test "heads who go straight across end in the square" {
  expect after([heads(:pass_thru)]) == "B1^ G1^ / B4> G2< / G4> B2< / G3v B3v"
  expect after([heads(:right_and_left_thru)]) == "G1v B1v / B4> G2< / G4> B2< / B3^ G3^"
  expect after([heads(:ladies_chain)]) == "G1v B3v / B4> G2< / G4> B2< / B1^ G3^"
  expect dance([heads(:dosado), heads(:forward_and_back)]) == home
  expect after([Step { who: :sides, call: :pass_thru }]) == "G3v B3v / G2< B4> / B2< G4> / B1^ G1^"
}

test "heads who end in a column with the sides stay in the middle" {
  expect after([heads(:star_thru)]) == "B4> B1> G1< G2< / G4> G3> B3< B2<"
  expect after([heads(:lead_right)]) == "B4> G3< B1> G2< / G4> B3< G1> B2<"
}

test "a square thru goes as many hands as it's given" {
  expect after([Step { ..heads(:square_thru), quarters: 1 }]) == after([heads(:pass_thru)])
  expect after([Step { ..heads(:square_thru), quarters: 2 }]) == "B4> G1< B1> G2< / G4> B3< G3> B2<"
  expect after([Step { ..heads(:square_thru), quarters: 3 }])
    == "B3^ G3^ / B4> G2< / G4> B2< / G1v B1v"
  expect after(steps_of(to_box)) == "B4> G3< B3> G2< / G4> B1< G1> B2<"
}

test "couples trade, twirl, turn back and roll away where they stand" {
  expect after([heads(:partner_trade)]) == "B3^ G3^ / B4> G2< / G4> B2< / G1v B1v"
  expect after([heads(:california_twirl)]) == after([heads(:partner_trade)])
  expect after([heads(:u_turn_back)]) == "G3^ B3^ / B4> G2< / G4> B2< / B1v G1v"
  expect after([all(:rollaway)]) == "B3v G3v / G4> B2< / B4> G2< / G1^ B1^"
}

test "the leading boy breaks to make a line, and is its left end" {
  expect after(steps_of(to_lines)) == "B3> G2< / G3> B2< / B4> G1< / G4> B1<"
}

test "lines bend whether they face in or out" {
  expect after(steps_of(to_lines) + [all(:bend_the_line)]) == "G3v B3v G2v B2v / B4^ G4^ B1^ G1^"
  expect after(steps_of(to_lines) + [all(:pass_thru), all(:bend_the_line)])
    == "G2v B2v G3v B3v / B1^ G1^ B4^ G4^"
}

test "the centers of a line are partners only when they dance alone" {
  expect after(steps_of(to_lines) + [all(:partner_trade)])
    == "G3< B2> / B3< G2> / G4< B1> / B4< G1>"
  expect after(steps_of(to_lines) + [centers(:partner_trade)])
    == "B3> G2< / B4< G1> / G3< B2> / G4> B1<"
}

test "the outsides dive to the middle, and the others twirl to face in" {
  expect after(steps_of(to_box) + [all(:dive_thru)]) == "B1> B4> G2< G1< / G3> G4> B2< B3<"
}

test "figures that callers know as zeros leave everyone where they began" {
  half_plucker = [all(:right_and_left_thru), all(:pass_thru), all(:trade_by)]
  expect dance(steps_of(to_box) + half_plucker) != dance(steps_of(to_box))
  expect dance(steps_of(to_box) + half_plucker + half_plucker) == dance(steps_of(to_box))
  expect dance(steps_of(to_box) + [all(:dive_thru), centers(:pass_thru)])
    == dance(steps_of(to_box) + [all(:pass_thru), all(:trade_by)])
  expect dance(steps_of(to_lines) + [all(:star_thru), all(:right_and_left_thru), all(:star_thru)])
    == dance(steps_of(to_lines))
}

test "a call that can't be done says what's missing" {
  expect dance([all(:pass_thru)]) fails Obstacle.all_four_cross
  expect dance([heads(:pass_thru), heads(:pass_thru)]) fails Obstacle.facing_out
  expect dance([centers(:pass_thru)]) fails Obstacle.no_centers
  expect dance([all(:bend_the_line)]) fails Obstacle.not_in_lines
  expect dance([all(:dive_thru)]) fails Obstacle.not_facing_outsides
  expect dance(steps_of(to_box) + [all(:trade_by)]) fails Obstacle.not_trade_by
  expect dance(steps_of(to_lines) + [all(:circle_to_a_line)]) fails Obstacle.not_facing_outsides
  expect dance(steps_of(to_lines) + [heads(:bend_the_line)]) fails Obstacle.takes_all_eight
  expect dance(
    steps_of(to_lines) + [all(:pass_thru), all(:star_thru)]
  ) fails Obstacle.not_face_to_face
  expect dance([heads(:rollaway), heads(:ladies_chain)]) fails Obstacle.girl_not_on_right
  expect dance([heads(:u_turn_back), heads(:california_twirl)]) fails Obstacle.girl_not_on_right
  expect dance(
    steps_of(to_box) + [centers(:rollaway), all(:star_thru)]
  ) fails Obstacle.not_boy_and_girl
  expect dance([
    Step { who: :boys, call: :u_turn_back },
    all(:partner_trade),
  ]) fails Obstacle.not_side_by_side
  expect dance([Step { ..heads(:ladies_chain), quarters: 3 }]) fails Obstacle.odd_amount
}

test "a trade by for only some is refused because it takes all eight" {
  expect underlined("Sides trade by") == [("Sides trade by", :takes_all_eight)]
}

test "it takes two more beats to dance across the square" {
  expect perform(home, heads(:square_thru)).beats == 10
  expect perform(dance(steps_of(to_lines)), all(:square_thru)).beats == 8
  expect perform(dance(steps_of(to_lines)), Step { call: :square_thru, quarters: 3 }).beats == 6
  expect perform(home, heads(:partner_trade)).beats == 4
}

test "in any dance, only those who are named or run around move, and opposites mirror each other" (
  steps: List<Step>,
) {
  var now = home
  for step in steps {
    done = perform(now, step) catch _ { continue }
    for dancer in Dancer.all {
      stance = done.after.stance(dancer)
      opposite = done.after.stance(Dancer.all[(Int(dancer) + 4) % 8])
      expect (opposite.spot.x, opposite.spot.y) == (-stance.spot.x, -stance.spot.y)
      expect opposite.facing == stance.facing.turned(2)
      if group.is_named(now, dancer, step.who) { continue }
      expect stance.facing == now.stance(dancer).facing
      expect (stance.spot == now.stance(dancer).spot) == (step.call != :run)
    }

    expect done.beats > 0 or (step.call == :step_to_a_wave and done.after == now)
    now = done.after
  }
}
