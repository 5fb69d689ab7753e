// Following a script from line to line.
import ../dance/calls { Call, Who }
import ../helpers/sayings { every_name }
import ../helpers/scripts { danced, drawn }
import ../helpers/sketch { sketch }
import ../reading/order { Order }

test "each line has the formation that it ends in, and its beats" {
  script = "Howdy folks\nHeads pass through\nPartner trade and circle left halfway"
  expect drawn(script) == [
    sketch(home),
    "B1^ G1^ / B4> G2< / G4> B2< / G3v B3v",
    "G3v B3v / B2> G4< / G2> B4< / B1^ G1^",
  ]
  expect follow(script).map(line => line.beats()) == [0, 4, 12]
}

test "an empty script is one line, at home" { expect drawn("") == [sketch(home)] }

test "nothing is drawn or counted past an impossible call" {
  script = "heads star thru\npass thru, bend the line, star thru\nyee haw\ncircle left"
  expect drawn(script)[1..] == ["nothing", "nothing", "nothing"]
  lines = follow(script)
  expect lines[1].entries.map(it => it.outcome) is [:danced(_), :refused(:not_in_lines), :unreached]
  expect lines[3].entries.map(it => it.outcome) is [:unreached]
  expect lines.map(line => line.beats()) == [6, 2, 0, 0]
}

const chatter: List<Text> = [
  "hurry up", "yee-haw!", "left foot up, right foot down", "don’t be slow", "🎻", "to the barn",
  "hold your heads high", "pass the gravy", "round the square", "half the night", "(grin)",
]

test "chatter around the calls changes nothing" (calls: List<(Who, Call, u8, Bool)>) {
  var bare = "", chatty = ""
  for (who, call, pick, ends_line) in calls {
    said = "{who.name} {call.title}"
    if standing_after(follow("{bare}{said}")) is none { continue }
    bare.add("{said}\n")
    chatty.add("{said} {chatter[pick % chatter.size]}{if ends_line { "\n" } else { " " }}")
  }

  expect danced(chatty) == danced(bare)
}

fn marked_early(script: Str) -> List<Text> {
  lines = follow(script)
  List.filled_by(lines.size, i => {
    early_names(lines)[i].map(name => Text(lines[i].text[name.start..name.end])) else ""
  })
}

test "any name is marked, in full, just when it takes a call on a later line" {
  frame = each("_,", "Now the _, hurry,", "Come on _,", "Come on _ hurry,", "Face the _,", "_")
  for (name, _) in every_name.filter(it => not it.0.ends_with(",")) {
    above = frame.replace("_", name)
    order = read_line("Rollaway", carried: read_line(above).waiting).cues[0].order
    is_taken = order != Order { call: :rollaway }
    expect marked_early("{above}\nRollaway") == [if is_taken { name } else { "" }, ""]
  }
}

test "a name whose wait is ended isn't marked for a later name's call" {
  expect marked_early("Heads,\nNo, sides,\nY’all,\nDosado, now heads,\nDosado, and sides,")
    == ["", "sides", "", "heads", ""]
  expect marked_early("Heads,\n\nRollaway") == ["", "", ""]
}
