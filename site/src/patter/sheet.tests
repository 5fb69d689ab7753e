import ../dance/calls { Call, Who }
import ../helpers/sayings { every_call, every_name }
import ../helpers/scripts {
  beats, danced, dancers, drawn, outcomes, to_lines, to_the_dive, underlined,
}
import ../helpers/sketch { sketch }
import ../reading/order { Order }

test "each line has the formation that it ends in, and its beats" {
  script = "Howdy folks\nHeads pass through\nPartner trade and circle left halfway"
  expect drawn(script) == [
    sketch(home),
    "B1^ G1^ / B4> G2< / G4> B2< / G3v B3v",
    "G3v B3v / B2> G4< / G2> B4< / B1^ G1^",
  ]
  expect follow(script).map(line => line.beats()) == [0, 4, 12]
}

test "an empty script is one line, at home" { expect drawn("") == [sketch(home)] }

test "named couples keep working until they meet the others" {
  expect dancers("heads pass thru\npartner trade\ncircle left") == [:heads, :heads, :everybody]
  expect dancers("sides promenade halfway, square thru, dosado") == [:sides, :sides, :everybody]
  expect dancers("heads star thru, pass thru, star thru") == [:heads, :centers, :everybody]
  expect dancers("heads pass thru, everybody partner trade") == [:heads, :everybody]
  expect dancers("boys U-turn back, U-turn back") == [:boys, :everybody]
}

test "boys who are told to swing bring their partners" {
  expect dancers("gents swing your corner, ladies rollaway") == [:everybody, :everybody]
}

test "nothing is drawn or counted past an impossible call" {
  script = "heads star thru\npass thru, bend the line, star thru\nyee haw\ncircle left"
  expect drawn(script)[1..] == ["nothing", "nothing", "nothing"]
  lines = follow(script)
  expect lines[1].entries.map(it => it.outcome) is [:danced(_), :refused(:not_in_lines), :unreached]
  expect lines[3].entries.map(it => it.outcome) is [:unreached]
  expect lines.map(line => line.beats()) == [6, 2, 0, 0]
}

const chatter: List<Text> = [
  "hurry up", "yee-haw!", "left foot up, right foot down", "don’t be slow", "🎻", "to the barn",
  "hold your heads high", "pass the gravy", "round the square", "half the night", "(grin)",
]

test "chatter around the calls changes nothing" (calls: List<(Who, Call, u8, Bool)>) {
  var bare = "", chatty = ""
  for (who, call, pick, ends_line) in calls {
    said = "{who.name} {call.title}"
    if standing_after(follow("{bare}{said}")) is none { continue }
    bare.add("{said}\n")
    chatty.add("{said} {chatter[pick % chatter.size]}{if ends_line { "\n" } else { " " }}")
  }

  expect danced(chatty) == danced(bare)
}

test "after a dive thru, the centers pass thru without being named" {
  script = "{to_the_dive}, pass thru"
  expect drawn(script) == ["B4> G1< B1> G2< / G4> B3< G3> B2<"]
  expect danced(script).last() is some(done) and done.step.who == :centers and done.beats == 2
  again = "Right and left thru, dive thru, pass thru, allemande left, promenade"
  expect drawn("{script}\n{again}")[1] == sketch(home)
}

test "after a dive thru, the centers square thru or star thru just as if they'd been named" {
  script = "{to_the_dive}, square thru three, allemande left, promenade"
  expect drawn(script) == [sketch(home)] and beats(script) == [52]
  expect dancers("{to_the_dive}, star thru, partner trade")[3..] == [:centers, :heads]
}

test "after a dive thru, everybody can't pass thru" {
  script = "Heads square thru, dive thru, everybody pass thru"
  expect underlined(script) == [("everybody pass thru", :not_face_to_face)]
  expect drawn(script) == ["nothing"]
}

fn marked_early(script: Str) -> List<Text> {
  lines = follow(script)
  List.filled_by(lines.size, i => {
    early_names(lines)[i].map(name => Text(lines[i].text[name.start..name.end])) else ""
  })
}

test "any name is marked, in full, just when it takes a call on a later line" {
  frame = each("_,", "Now the _, hurry,", "Come on _,", "Come on _ hurry,", "Face the _,", "_")
  for (name, _) in every_name.filter(it => not it.0.ends_with(",")) {
    above = frame.replace("_", name)
    order = read_line("Rollaway", carried: read_line(above).waiting).cues[0].order
    is_taken = order != Order { call: :rollaway }
    expect marked_early("{above}\nRollaway") == [if is_taken { name } else { "" }, ""]
  }
}

test "a name whose wait is ended isn't marked for a later name's call" {
  expect marked_early("Heads,\nNo, sides,\nY’all,\nDosado, now heads,\nDosado, and sides,")
    == ["", "sides", "", "heads", ""]
  expect marked_early("Heads,\n\nRollaway") == ["", "", ""]
}

test "the heads are those in the head positions of a square, and elsewhere couples 1 and 3" {
  expect drawn("Circle left a quarter, heads U-turn back")
    == ["G4^ B4^ / B1> G3< / G1> B3< / B2v G2v"]
  expect drawn("Heads lead right, circle to a line, heads U-turn back")
    == ["B3< G2< / G3< B2< / B4> G1> / G4> B1>"]
}

test "after the centers star thru, their name still means them, until all eight take a call" {
  name = each("sides", "centers")
  script = "Heads square thru, dive thru, {name} star thru, {name} right and left thru"
  expect drawn(script) == ["G4v B2v / B1> G1< / G3> B3< / B4^ G2^"] and beats(script) == [28]
  expect drawn("{script}, circle left, heads pass thru")
    == ["B4^ G2^ / B1> G1< / G3> B3< / G4v B2v"]
}

test "a square has centers and ends if the centers made it, but not if the heads did" {
  wheeled = "Heads square thru, right and left thru, veer left, ferris wheel"
  expect drawn("{wheeled}, centers star thru, centers pass thru")
    == ["B1^ G1^ / B4> G2< / G4> B2< / G3v B3v"]
  expect drawn("Heads square thru, pass thru, centers star thru, ends partner trade")
    == ["G2v B4v / B1> G1< / G3> B3< / B2^ G4^"]
  expect underlined("Heads pass thru, centers partner trade")
    == [("centers partner trade", :no_centers)]
}

test "in a square that the centers made, two couples keep working under the name that means them" {
  squared = "Heads square thru, dive thru, centers star thru"
  expect dancers("{squared}, pass thru, ends pass thru, partner trade")[3..]
    == [:sides, :ends, :heads]

  // Each of these center couples has a head and a side in it, so the names go by position.
  expect dancers("Swing your corner, heads star thru, star thru, pass thru")[2..]
    == [:centers, :heads]
}

test "the centers of lines keep working, though they face out" {
  expect dancers("Heads lead right, circle to a line, centers pass thru, partner trade")[2..]
    == [:centers, :centers]
}

test "boys or girls bring their partners to each call that takes two" {
  call = each(
    "swing your partner",
    "swing your corner",
    "allemande left",
    "dosado your partner",
    "dosado your corner",
    "rollaway",
  )
  expect dancers("{each("Boys", "Girls")} {call}") == [:everybody]
}

test "a promenade of a quarter or three quarters is refused" {
  script = "Promenade {each("a quarter", "three quarters")}"
  expect underlined(script) == [(script, :odd_amount)]
}

test "a promenade goes round again if home is less than a quarter away" {
  expect beats("Heads lead right, circle to a line\nPromenade")[1] == 14
  expect beats("Circle left a quarter, sides lead right, circle to a line\nPromenade")[1] == 18
}

test "a dosado with your partner isn't danced with the corner that you face" {
  expect underlined("Heads square thru, dosado your partner")
    == [("dosado your partner", :no_partner)]
}

test "a dosado can be with a corner who's alongside" {
  script = "Heads square thru, square thru three\nDosado your corner"
  expect drawn(script)[1] == drawn(script)[0]
}

test "a trade by for only some is refused for the right reason" {
  expect underlined("Sides trade by") == [("Sides trade by", :takes_all_eight)]
}

test "a circle of four isn't danced as a circle of eight" {
  expect drawn("Heads forward and back, circle four to the left halfway")
    == ["G1v B1v / B4> G2< / G4> B2< / B3^ G3^"]
  expect underlined("{to_lines}, circle four left") == [("circle four left", :unknown_call)]
}

test "however a circle of four is said, just those who'd pass thru dance it, if they're four" {
  above = each("", "Sides", "Everybody", "Heads dosado,", "{to_lines},", "{to_the_dive},")
  for (said, call) in every_call {
    if call is not some(:circle_left | :circle_right) or not said.contains("four") { continue }
    passing = dancers("{above} pass thru")[danced(above).size..]
    expect dancers("{above} {said}")[danced(above).size..]
      == passing.filter(who => who != :everybody)
  }
}

test "a second ladies rollaway in a circle takes each girl on to the next boy" {
  twice = "Circle left, ladies rollaway, circle left, ladies rollaway"
  expect drawn(twice) == ["G4v B2v / B3> G3< / G1> B1< / B4^ G2^"] and beats(twice) == [40]
  expect dancers(twice) == [:everybody, :everybody, :everybody, :everybody]
  expect danced(twice).map(done => done.step.across_corners) == [false, false, false, true]
  opener = "Four ladies chain, {twice}, circle left, allemande left, promenade"
  expect drawn(opener) == [sketch(home)]
  expect drawn("Circle left, rollaway, circle left, rollaway") == [sketch(home)]
}

test "the limits are as README.md gives them" {
  expect outcomes("Circle slowly left\nSides, do the same\nHeads! Turn back") == []
  expect outcomes("Step up to a wave\nMake a left-handed wave") == []
  expect beats("Heads square thru, make a wave, U-turn back\nStep to a right-hand wave")[1] == 0
  expect danced("Dosado, all the way around to a wave") == danced("Dosado")
  expect danced("{to_lines}, boys run left") == danced("{to_lines}, boys run")
  expect danced("{to_lines}, boys trade, and run") == danced("{to_lines}, boys trade")
  expect danced("Circle left a third") == danced("Circle left")
  expect danced("Heads square thru four hands around twice") == danced("Heads square thru")
  expect dancers("Heads pass thru, y'all partner trade") == [:heads, :everybody]
  expect underlined("Circle left a quarter, heads promenade") == [("heads promenade", :collision)]
}

test "so are those that the reviews found" {
  expect outcomes("Courtesy turn, extend, hinge, circle into a line, four gals chain") == []
  expect outcomes("Centers: trade. Four ladies, chain") == []
  for (said, heard) in [
    ("Head ladies chain over and back", "Head ladies chain"),
    ("Heads square thru, half swing thru", "Heads square thru, swing thru"),
    ("Promenade a half", "Promenade"),
    ("Heads square thru, go three", "Heads square thru"),
    ("Heads square thru 3/4ths", "Heads square thru"),
    ("Heads 3/4 square thru", "Heads square thru"),
    ("Boys only U-turn back", "U-turn back"),
    ("Now girls, U-turn back", "U-turn back"),
    ("Heads, wave at the girls and partner trade", "Partner trade"),
    ("Side two partner trade", "Partner trade"),
    ("Circle left a quarter, couples 1 and 3 pass thru", "Circle left a quarter, heads pass thru"),
  ] {
    expect danced(said) == danced(heard) and underlined(said) == []
  }

  for mate in ["partner", "corner"] {
    expect drawn("Rollaway, swing your {mate}")[0].contains("B1^ G1^")
  }

  expect underlined("Right and left grand, go halfway round") is [(_, :odd_amount)]
  for call in ["partner trade", "rollaway"] {
    expect underlined("{to_lines}, ends star thru, everybody {call}") is [(_, :not_side_by_side)]
    expect underlined("{to_lines}, ends star thru, ends {call}, centers {call}") == []
  }
}
