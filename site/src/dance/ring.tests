import ../patter/endings { ends_at_home }
import ../patter/sheet { beats, drawn }
import ./waves { refusal, to_lines }

const to_right_handed = "Heads lead right, swing thru, boys run"
const to_left_handed = "Heads lead right, veer right"

test "right-hand two-faced lines promenade home" {
  script = "{to_right_handed}, promenade home"
  expect ends_at_home(script) and beats(script) == [30]

  circulated = "{to_right_handed}, couples circulate, promenade home"
  expect ends_at_home(circulated) and beats(circulated) == [38]
}

test "left-hand two-faced lines promenade home, or halfway" {
  script = "{to_left_handed}, promenade home"
  expect ends_at_home(script) and beats(script) == [22]

  halfway = "{to_left_handed}, promenade halfway"
  expect drawn(halfway) == ["G1v B1v / B2> G4< / G2> B4< / B3^ G3^"] and beats(halfway) == [14]
}

test "a promenade from lines says what's wrong" {
  expect refusal("Heads lead right, veer left", "promenade") == :out_of_order
  expect refusal("{to_left_handed}, rollaway", "promenade") == :girl_not_on_right
  expect refusal("{to_lines}, pass thru", "promenade") == :facing_out
}
