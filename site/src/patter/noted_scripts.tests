// How scripts with notes in them are danced.
import ../dance/calls { Call }
import ../dance/formation { home }
import ../helpers/scripts { beats, danced, dancers, drawn, outcomes, underlined }
import ../helpers/sketch { sketch }
import ./sheet { follow }

const squared_thru = "B4> G3< B3> G2< / G4> B1< G1> B2<"
const traded = "G1v B1v / B4> G2< / G4> B2< / B3^ G3^"

test "a call in square brackets isn't danced, but one in round or curly brackets is" {
  script = "Heads square thru [teach swing thru first]"
  expect outcomes(script).size == 1 and beats(script) == [10] and drawn(script) == [squared_thru]
  aside = "Heads square thru {each("(teach swing thru first)", `{teach swing thru first}`)}"
  expect outcomes(aside).size == 2 and beats(aside) == [16]
}

test "a call in a note doesn't stop the dancers" {
  script = "Heads pass thru [no spin the top yet], partner trade"
  expect dancers(script) == [:heads, :heads] and underlined(script) == []
  expect beats(script) == [8] and drawn(script) == [traded]
}

test "lines can be set aside" {
  script = "Heads square thru\n[Swing thru, boys run\nFerris wheel]\nRight and left thru"
  expect beats(script) == [10, 0, 0, 6]
  expect drawn(script)
    == [squared_thru, squared_thru, squared_thru, "B1> G4< B2> G1< / G3> B4< G2> B3<"]
}

test "a name waits past a note after its comma, and one in a note names nobody" {
  script = "Heads, [wait for the music]\npass thru"
  expect dancers(script) == [:heads] and beats(script) == [0, 4]
  expect drawn(script)[1] == "B1^ G1^ / B4> G2< / G4> B2< / G3v B3v"
  expect underlined("[Heads] pass thru") == underlined("pass thru")
  expect underlined("pass thru").size == 1
}

test "a line that's all note ends a wait, and a comma in a note doesn't carry one on" {
  above = each("Heads,\n[wait,]", "Heads, [wait,\nfor the music,]", "Heads [wait,]")
  expect dancers("{above}\nPartner trade") == [:everybody]
  expect dancers("Heads, [wait.\nSides!] partner trade") == [:heads]
}

test "a count is read across a note, but not in one" {
  script = "Heads square thru {each("[count out loud] three", "(3)", "(3]")}"
  expect beats(script) == [8] and drawn(script) == ["B3^ G3^ / B4> G2< / G4> B2< / G1v B1v"]
  expect beats("Heads square thru [3]") == [10] and drawn("Heads square thru [3]") == [squared_thru]
}

test "notes don't nest" {
  script = "Heads pass thru [or [star thru] partner trade]"
  expect danced(script).map(done => done.step.call) == [:pass_thru, :partner_trade]
  expect beats(script) == [8] and drawn(script) == [traded]
}

test "a note that's never closed runs to the end of the script" {
  script =
    "Heads square thru, allemande left, promenade\n[Spares:\nSwing thru, boys run\nBend the line"
  expect outcomes(script).size == 3 and underlined(script) == []
  expect beats(script) == [34, 0, 0, 0] and drawn(script).all(it => it == sketch(home))
}

test "a note parts words as a space does, and a stray closing bracket as a mark does" {
  expect danced("Heads pass[]thru") == danced("Heads pass thru")
  expect outcomes("Heads pa[]ss thru\nHeads pass] thru\nHeads pass [\n] thru") == []
}

const talk: List<Text> = [
  "heads", "sides,", "boys", "square thru", "three", "3/", "4", "partner trade", "rollaway",
  "circle", "left", "halfway", "twice", "spin the top", "ñ🎻", ",", ".", "-", "(", ")", "\n", ",\n",
  " ",
]

data Passage { said: List<u8>, has_stray_bracket: Bool, noted: List<u8> }

fn words_from(picks: [u8], choices: [Text]) -> Text {
  picks.map(pick => choices[pick % choices.size]).join(" ")
}

test "a script dances as it would with one space for each note, and its line breaks" (
  passages: List<Passage>,
  is_last_closed: Bool,
) {
  var script = "", bare = ""
  for i, passage in passages {
    said = "{words_from(passage.said, talk)}{if passage.has_stray_bracket { "]" } else { "" }}"
    note = words_from(passage.noted, talk + ["["])
    script.add("{said}[{note}{if is_last_closed or i < passages.size - 1 { "]" } else { "" }}")
    bare.add("{said} {"\n".repeat(note.count("\n"))}")
  }

  expect outcomes(script) == outcomes(bare)
  expect drawn(script) == drawn(bare) and beats(script) == beats(bare)
  expect follow(script).map(line => line.text).join("\n") == script
}

test "a note in place of any space in any call changes nothing" {
  note = each("[]", "[sides, spin the top twice. 1/2]")
  for call in Call.all {
    said = "Heads square thru. Boys {call.title}, centers square thru 3"
    expect outcomes(said.replace(" ", note)) == outcomes(said)
  }
}
