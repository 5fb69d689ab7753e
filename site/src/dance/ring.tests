import ../helpers/formations { all_lines, all_two_faced_lines, every_facing }
import ../helpers/scripts { beats, drawn, refusal, to_lines }
import ../helpers/steps { verdict }
import ../patter/endings { ends_at_home }
import ./calls { Who }
import ./layout { layout_of }

const to_right_handed = "Heads lead right, swing thru, boys run"
const to_left_handed = "Heads lead right, veer right"

test "right-hand two-faced lines promenade home" {
  script = "{to_right_handed}, promenade home"
  expect ends_at_home(script) and beats(script) == [30]

  circulated = "{to_right_handed}, couples circulate, promenade home"
  expect ends_at_home(circulated) and beats(circulated) == [38]
}

test "left-hand two-faced lines promenade home, or halfway" {
  script = "{to_left_handed}, promenade home"
  expect ends_at_home(script) and beats(script) == [22]

  halfway = "{to_left_handed}, promenade halfway"
  expect drawn(halfway) == ["G1v B1v / B2> G4< / G2> B4< / B3^ G3^"] and beats(halfway) == [14]
}

test "a promenade from lines says what's wrong" {
  expect refusal("Heads lead right, veer left", "promenade") == :out_of_order
  expect refusal("{to_left_handed}, rollaway", "promenade") == :girl_not_on_right
  expect refusal("{to_lines}, pass thru", "promenade") == :facing_out
}

test "any two-faced lines promenade, or are refused, just as their facing lines would be" {
  all = all_two_faced_lines()
  expect all.size == 1536 and all.all(((set, _)) => layout_of(set) == :two_faced_lines)
  for (two_faced, facing) in all {
    for who in Who.all {
      for quarters in 1..=4 {
        step = Step { who, call: :promenade, quarters }
        expect verdict(two_faced, step) == verdict(facing, step)
      }
    }
  }
}

test "no other rows can promenade, whichever way the dancers face" {
  step = Step { call: :promenade, quarters: each(2, 4) }
  for set in all_lines() + every_facing(:wide) + every_facing(:tall) {
    expect layout_of(set) is :facing_lines | :two_faced_lines or verdict(set, step) is :refused(_)
  }
}
