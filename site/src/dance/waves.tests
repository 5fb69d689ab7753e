// Each picture here was given by the page's owner, or worked out by hand from the call's
// definition.
import ../helpers/reachable { ways_to_each_likeness }
import ../helpers/scripts {
  beats, danced, drawn, refusal, to_box, to_lines, to_two_faced, to_waves, two_faced, underlined,
}
import ../helpers/steps { verdict }
import ./calls { Step }
import ./perform { perform }

const waves = "B4> B3> / G3< G2< / G4> G1> / B1< B2<"

test "those who face step to right-hand waves" {
  script = "{to_box}, {each("step to", "make")} {each("a", "an ocean")} wave"
  expect drawn(script) == [waves] and beats(script) == [12]
}

test "a dosado can end in a wave, and then there's no step left to take" {
  script = "{to_box}, dosado to an ocean wave, make a wave"
  expect drawn(script) == [waves] and beats(script) == [16] and danced(script).size == 3

  left_handed = "{to_waves}, U-turn back\nStep to a wave"
  expect drawn(left_handed)[1] == drawn(left_handed)[0] and beats(left_handed) == [14, 0]
}

test "a wave is made in the other ways that callers ask for it" {
  (call, total) = each(
    ("dosado all the way around to an ocean wave", 16),
    ("step into a wave", 12),
    ("step to a right-hand wave", 12),
    ("make a right-hand ocean wave", 12),
  )
  expect drawn("{to_box}, {call}") == [waves] and beats("{to_box}, {call}") == [total]
}

test "a dosado to a wave with a corner or a partner is danced only if that's who they face" {
  expect drawn("{to_box}, do-si-do your corner to a wave") == [waves]
  expect refusal(to_box, "dosado your partner to a wave") == :no_partner

  sashayed = "{to_box}, rollaway"
  expect drawn("{sashayed}, dosado your partner to a wave")
    == ["G4> G1> / B1< B2< / B4> B3> / G3< G2<"]
  expect refusal(sashayed, "dosado your corner to a wave") == :no_corner
}

test "facing lines pass the ocean into waves that run the other way" {
  script = "{to_lines}, pass the ocean"
  expect drawn(script) == ["B2^ G2v G3^ B3v / B1^ G1v G4^ B4v"] and beats(script) == [18]
}

test "a swing thru begins with the right hand, whichever way the waves face" {
  expect drawn("{to_waves}, swing thru") == ["G3> G2> / B1< B2< / B4> B3> / G4< G1<"]

  left_handed = "{to_waves}, U-turn back, swing thru"
  expect drawn(left_handed) == ["G4< G1< / B4> B3> / B1< B2< / G3> G2>"]
  expect beats(left_handed) == [20]
}

test "from eight chain thru, a swing thru steps to a wave at no extra beats" {
  script = "{to_box}, swing thru"
  expect drawn(script) == drawn("{to_waves}, swing thru") and beats(script) == [16]
}

test "a swing thru half by the right is a whole swing thru" {
  script = "{to_box}, swing thru half by the right"
  expect drawn(script) == drawn("{to_box}, swing thru") and beats(script) == [16]
}

test "a wave that the page can't draw stops the dancers, and says so" {
  call = each("step to a wave", "dosado to a wave", "pass the ocean", "swing thru")
  expect refusal(if call == "pass the ocean" { to_box } else { to_lines }, call) == :wave_of_eight
  expect refusal("", "Heads {call}") == :one_wave and refusal("", "Sides {call}") == :one_wave
  expect refusal("Heads star thru", "Centers {call}") == :one_wave
  expect refusal(to_box, "Centers {call}") == :takes_all_eight
  expect refusal("", "Boys {call}") == :takes_all_eight
}

test "a call that makes waves says what it needs" {
  figure = each("", "Heads star thru", "{to_box}, pass thru", "{to_lines}, pass thru")
  expect refusal(figure, "step to a wave") == :not_eight_chain_thru
  expect refusal(figure, "dosado to a wave") == :not_eight_chain_thru
  expect refusal(figure, "pass the ocean") == :not_facing_lines
  expect refusal(figure, "swing thru") == :no_wave_to_swing
  expect refusal(to_waves, "dosado to a wave") == :not_eight_chain_thru
}

test "right-hand waves dance four calls just as the eight chain thru that steps to them does" {
  set_time_limit(5m)
  steps = [Call.pass_thru, :right_and_left_thru, :right_and_left_grand].map(call => Step { call })
    + [1, 2, 3, 4].map(quarters => Step { call: :square_thru, quarters })
  for (_, set) in ways_to_each_likeness() {
    if layout_of(set) != :eight_chain_thru { continue }
    in_waves = perform(set, Step { call: :step_to_a_wave }).after
    for step in steps { expect verdict(in_waves, step) == verdict(set, step) }
  }
}

// A dosado finds the same mate as a swing, but never steps back from a wave to do so.
test "right-hand waves who can't reach their mates swing just as their eight chain thru does" {
  set_time_limit(5m)
  (swing, dosado) =
    each<(Call, Call)>((:swing_corner, :dosado_corner), (:swing_partner, :dosado_partner))
  for (_, set) in ways_to_each_likeness() {
    if layout_of(set) != :eight_chain_thru { continue }
    in_waves = perform(set, Step { call: :step_to_a_wave }).after
    if verdict(in_waves, Step { call: dosado }) is :danced(_, _) { continue }
    expect verdict(in_waves, Step { call: swing }) == verdict(set, Step { call: swing })
  }
}

test "right-hand waves swing the corner that they have in hand" {
  script = "{to_waves}, swing your corner"
  expect drawn(script) == ["G2v B3v / B4> G1< / G3> B2< / B1^ G4^"] and beats(script) == [20]
}

test "left-hand waves can't swing a corner who's out of reach" {
  script = "{to_waves}, U-turn back, swing your corner"
  expect underlined(script) == [("swing your corner", :no_corner)]
}

test "waves don't step back for other calls or for half the set, and left-hand waves never do" {
  for call in ["star thru", "dosado", "ladies chain", "boys pass thru", "centers pass thru"] {
    expect refusal(to_waves, call) == :not_face_to_face
  }

  expect refusal("{to_waves}, U-turn back", "pass thru") == :not_face_to_face
}

test "couples veer either way into two-faced lines" {
  expect drawn(to_two_faced) == [two_faced] and beats(to_two_faced) == [18]
  expect drawn("{to_box}, veer right") == ["G3< G2< / B1< B2< / B4> B3> / G4> G1>"]
}

test "two-faced lines wheel and deal into eight chain thru" {
  script = "{to_two_faced}, wheel and deal"
  expect drawn(script) == drawn(to_box) and beats(script) == [22]
  expect drawn("{to_box}, veer right, wheel ’n’ deal") == drawn("{to_box}, right and left thru")
}

test "lines facing out wheel and deal with their right-hand couples in the center" {
  script = "{to_lines}, pass thru, wheel and deal"
  expect drawn(script) == ["B1> B2> G4< G3< / G1> G2> B4< B3<"] and beats(script) == [20]
}

test "a ferris wheel puts the couples who faced in face to face in the center" {
  expect drawn("{to_two_faced}, ferris wheel") == ["B4> B3> G3< G2< / G4> G1> B1< B2<"]
  expect drawn("{to_box}, veer right, ferris wheel") == ["B1> B2> G4< G1< / G3> G2> B4< B3<"]
}

test "a veer or a wheel says what it needs, which includes all eight" {
  figure = each("", "Heads star thru", to_lines, to_waves)
  expect refusal(figure, "veer left") == :not_eight_chain_thru
  expect refusal(figure, "wheel and deal") == :no_line_to_wheel
  expect refusal(figure, "ferris wheel") == :not_two_faced
  expect refusal("{to_lines}, pass thru", "ferris wheel") == :not_two_faced
  expect refusal(to_box, "heads veer right") == :takes_all_eight
  expect refusal(to_two_faced, "heads wheel and deal") == :takes_all_eight
}
