// The calls around the set. Each sketch was worked out by hand, from the call's definition.
import ../helpers/formations { all_lines, all_two_faced_lines, every_facing }
import ../helpers/reachable { ways_to_each_likeness }
import ../helpers/scripts { beats, drawn, refusal, to_box, to_lines, underlined }
import ../helpers/steps { after, all, centers, dance, heads, steps_of, verdict }
import ../patter/endings { ends_at_home }
import ./calls { Who }
import ./formation { home }
import ./layout { layout_of }
import ./perform { perform }

test "a circle goes as far as it's told, and left is clockwise" {
  expect dance([all(:circle_left)]) == home
  expect after([Step { call: :circle_left, quarters: 1 }])
    == "G4v B4v / B1> G3< / G1> B3< / B2^ G2^"
  expect dance([Step { call: :circle_right, quarters: 3 }])
    == dance([Step { call: :circle_left, quarters: 1 }])
  expect after([Step { ..heads(:circle_left), quarters: 1 }]) == "B4> B1> G3< G2< / G4> G1> B3< B2<"
  expect dance(steps_of(to_lines) + [all(:circle_left)]) == home
}

test "the heads circle right in the middle, and stay there if they end in a column" {
  three_quarters = Step { ..heads(:circle_right), quarters: 3 }
  expect after([three_quarters]) == "B4> B1> G3< G2< / G4> G1> B3< B2<"
  expect perform(home, three_quarters).beats == 8
}

test "four ladies chain to the boy opposite" {
  expect after([all(:four_ladies_chain)]) == "G1v B3v / B4> G4< / G2> B2< / B1^ G3^"
}

test "an allemande left works from each formation that callers use it from" {
  three_hands = Step { call: :square_thru, quarters: 3 }
  expect dance([all(:allemande_left)]) == home
  expect dance(steps_of(to_box) + [all(:allemande_left)]) == home
  expect dance(steps_of(to_lines) + [all(:allemande_left)]) == home
  expect dance(
    steps_of(to_lines) + [all(:star_thru), three_hands, all(:allemande_left), all(:promenade)]
  ) == home
}

test "a right and left grand ends across the square, and a promenade comes back" {
  expect after([all(:right_and_left_grand)]) == "G1v B1v / B2> G4< / G2> B4< / B3^ G3^"
  expect dance([all(:right_and_left_grand), all(:promenade)]) == home
  expect dance([Step { ..heads(:promenade), quarters: 2 }]) == dance([heads(:right_and_left_thru)])
}

test "a swing leaves the girl on the boy's right, so a corner becomes a partner" {
  expect after([all(:swing_corner)]) == "G2v B3v / B4> G1< / G3> B2< / B1^ G4^"
  expect after(steps_of(to_box) + [all(:swing_corner), all(:promenade)])
    == after([all(:swing_corner)])
  expect dance([heads(:rollaway), all(:swing_partner)]) == home
  expect dance([all(:dosado), all(:dosado_corner)]) == home
}

test "a dosado with your partner isn't danced with the corner that you face" {
  expect underlined("Heads square thru, dosado your partner")
    == [("dosado your partner", :no_partner)]
}

test "a dosado can be with a corner who's alongside" {
  script = "Heads square thru, square thru three\nDosado your corner"
  expect drawn(script)[1] == drawn(script)[0]
}

// Returns who each dancer goes around, or none if the call is refused.
fn mates(set: Formation, call: Call) -> List<Dancer?>? {
  done = perform(set, all(call)) catch _ { return none }
  expect call is :swing_partner | :swing_corner or done.after == set
  done.moves.map(move => if move is :turn(_, mate, _) { some(mate) } else { none })
}

test "in any rows, a dosado finds the partner or corner that a swing does, and goes nowhere" {
  set_time_limit(5m)
  for (_, set) in ways_to_each_likeness() {
    if set.shape == :square { continue }
    for (dosado, swing) in [
      (Call.dosado_partner, Call.swing_partner),
      (:dosado_corner, :swing_corner),
    ] {
      // Those go on to try the swing from their eight chain thru, as waves.tests checks.
      if layout_of(set) == :right_hand_waves and mates(set, dosado) is none { continue }
      expect mates(set, dosado) == mates(set, swing)
    }
  }
}

test "a call around the set says what's missing" {
  expect dance([heads(:pass_thru), all(:circle_left)]) fails Obstacle.facing_out
  expect dance([heads(:star_thru), all(:circle_left)]) fails Obstacle.no_circle
  expect dance([heads(:star_thru), all(:allemande_left)]) fails Obstacle.no_corner
  expect dance(steps_of(to_box) + [all(:rollaway), all(:allemande_left)]) fails Obstacle.no_corner
  expect dance(steps_of(to_box) + [all(:right_and_left_grand)]) fails Obstacle.no_partner
  expect dance([heads(:right_and_left_thru), all(:promenade)]) fails Obstacle.out_of_order
  expect dance([all(:rollaway), all(:promenade)]) fails Obstacle.girl_not_on_right
  expect dance(steps_of(to_lines) + [centers(:promenade)]) fails Obstacle.not_in_square
  expect dance(steps_of(to_lines) + [all(:four_ladies_chain)]) fails Obstacle.not_in_square
}

test "circles and promenades are timed by their distance" {
  expect perform(home, Step { call: :circle_left, quarters: 3 }).beats == 12
  expect perform(home, heads(:circle_left)).beats == 10
  expect perform(home, all(:promenade)).beats == 16
  expect perform(dance([all(:right_and_left_grand)]), all(:promenade)).beats == 8
}

test "a promenade goes round again if home is less than a quarter away" {
  expect beats("Heads lead right, circle to a line\nPromenade")[1] == 14
  expect beats("Circle left a quarter, sides lead right, circle to a line\nPromenade")[1] == 18
}

test "a promenade of a quarter or three quarters is refused" {
  script = "Promenade {each("a quarter", "three quarters")}"
  expect underlined(script) == [(script, :odd_amount)]
}

const to_right_handed = "Heads lead right, swing thru, boys run"
const to_left_handed = "Heads lead right, veer right"

test "right-hand two-faced lines promenade home" {
  script = "{to_right_handed}, promenade home"
  expect ends_at_home(script) and beats(script) == [30]

  circulated = "{to_right_handed}, couples circulate, promenade home"
  expect ends_at_home(circulated) and beats(circulated) == [38]
}

test "left-hand two-faced lines promenade home, or halfway" {
  script = "{to_left_handed}, promenade home"
  expect ends_at_home(script) and beats(script) == [22]

  halfway = "{to_left_handed}, promenade halfway"
  expect drawn(halfway) == ["G1v B1v / B2> G4< / G2> B4< / B3^ G3^"] and beats(halfway) == [14]
}

test "a promenade from lines says what's wrong" {
  expect refusal("Heads lead right, veer left", "promenade") == :out_of_order
  expect refusal("{to_left_handed}, rollaway", "promenade") == :girl_not_on_right
  expect refusal("{to_lines}, pass thru", "promenade") == :facing_out
}

test "any two-faced lines promenade, or are refused, just as their facing lines would be" {
  pairs = all_two_faced_lines()
  expect pairs.size == 1536 and pairs.all(((set, _)) => layout_of(set) == :two_faced_lines)
  for (two_faced, facing) in pairs {
    for who in Who.all {
      for quarters in 1..=4 {
        step = Step { who, call: :promenade, quarters }
        expect verdict(two_faced, step) == verdict(facing, step)
      }
    }
  }
}

test "no other rows can promenade, whichever way the dancers face" {
  step = Step { call: :promenade, quarters: each(2, 4) }
  for set in all_lines() + every_facing(:wide) + every_facing(:tall) {
    expect layout_of(set) is :facing_lines | :two_faced_lines or verdict(set, step) is :refused(_)
  }
}
