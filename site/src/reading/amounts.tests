// How much of a call is danced: fractions, a square thru's count, and more than once.
import ../dance/formation { home }
import ../helpers/readings { find_cues, is_unknown, marked, only, orders }
import ../helpers/sayings { every_call, sayings }
import ../helpers/scripts { beats, danced, drawn, underlined }
import ../helpers/sketch { sketch }

test "fractions and hands shorten a call" {
  expect only("circle left halfway").quarters == 2
  expect only("circle right ¾").quarters == 3
  expect only("promenade, go halfway round").quarters == 2
  expect only("square thru 3").quarters == 3
  expect only("square thru, two hands round").quarters == 2
}

test "each way to say an amount counts wherever the others do" {
  (quarters, amounts) = each<(Quarters, Str)>(
    (1, "a quarter;one quarter;one fourth;1/4;¼"),
    (2, "half;halfway;half way;half the way;half of the way;one half;1/2;½;1/2 way;1/2 the way"),
    (3, "three quarters;three-quarter;three fourths;3/4;¾"),
  )
  for amount in amounts.split(';') {
    for frame in ["_", "just _", "go about _", "round _", ", _ round", ", go _", "— _ around"] {
      expect only("circle left {frame.replace("_", amount)}").quarters == quarters
    }

    expect only("circle left, {amount} to Tulsa").quarters == 4
  }
}

test "talk that only sounds like a fraction doesn't shorten a call" {
  line = each(
    "promenade two by two",
    "circle left half the night",
    "circle left, halfway to Tulsa",
    "square thru one more time",
    "circle left, go a quarter mile",
    "promenade a fourth time",
    "promenade around half the night",
  )
  expect only(line).quarters == 4
}

test "no way of saying a fraction takes the first word of a call, or of talk" {
  talk: List<Text> = [
    "half the night", "half a mile", "half an hour", "half of Tulsa", "half my life",
  ]
  rests = every_call.map(saying => saying.0) + talk
  for (fraction, _) in sayings(vocabulary.fractions) {
    (lead, last) = " {fraction}".cut_last(' ')
    start = "{last else ""} "
    for rest in rests.filter(it => it.starts_with(start)) {
      expect orders("circle left{lead} {rest}") == orders("circle left{lead}. {rest}")
    }
  }
}

test "a half is the same in figures, inside a call too" {
  for line in ["pass thru half sashay", "pass thru, go half square thru"] {
    expect orders(line.replace("half", each("1/2", "½"))) == orders(line)
  }
}

test "a half that belongs to other words doesn't shorten the call before it" {
  expect beats("Circle left about half the night\nCircle left, go half sashay") == [16, 20]
}

test "any half that's by the right or left is filler after a swing thru, and only there" {
  hand = each("by the right", "by the left", "by the right, half by the left")
  for (fraction, quarters) in sayings(vocabulary.fractions) {
    line = "swing thru {fraction} {hand}"
    expect only(line).quarters == if quarters == 2 { 4 } else { quarters }
    expect quarters != 2 or marked(line) == ["swing thru"]
    expect only("swing thru {fraction} by the barn").quarters == quarters
    expect only("circle left {fraction} {hand}").quarters == quarters
  }
}

test "a fraction after a promenade means the same if words such as outside come between" {
  outside = each(
    "outside",
    "the outside",
    "the outside ring",
    "outside the ring",
    "the ring",
    "round the outside",
    "around the set",
    "around the outside of the ring",
  )
  rests: List<Text> = [
    "", "half", "half way", "just halfway round", "1/2", "a quarter", "three quarters", "¾",
    ", go halfway", ", halfway round", ", halfway to Tulsa", "half the night", "half sashay",
    "two by two",
  ]
  for rest in rests {
    expect orders("sides promenade {outside} {rest}") == orders("sides promenade {rest}")
  }
}

test "a promenade outside stops halfway if it's told to" {
  script = "Heads promenade outside halfway round\nRight and left thru"
  expect drawn(script) == ["G1v B1v / B4> G2< / G4> B2< / B3^ G3^", sketch(home)]
  expect beats(script)[0] == 8
}

test "a promenade stops halfway, in the ways that callers say so" {
  said = each("outside the ring halfway", "half the way", "one-half", ", 1/2 way round")
  expect drawn("Heads promenade {said}") == ["G1v B1v / B4> G2< / G4> B2< / B3^ G3^"]
}

test "any count that's alone in round or curly brackets is the square thru's" {
  frame = each("(_)", " ( _ )", " (_]", ` {_}`, ", (_)")
  for count in 1..=8 {
    hands = count.with_noun("hand", "hands")
    for said in ["{count}", hands] {
      line = "square thru{frame.replace("_", said)}"
      expect orders(line) == orders("square thru {hands}") and marked(line) == [line]
      expect only("promenade{frame.replace("_", said)}").quarters == 4
    }

    expect only("square thru{frame.replace("_", "{count} cheers")}").quarters == 4
  }
}

test "three quarters after a comma or a dash, or in brackets, shortens only a square thru" {
  fraction = each("three quarters", "three-quarter", "3 fourths", "3/4", "¾")
  for said in [", {fraction}", " — {fraction}", " -- {fraction}", " ({fraction})"] {
    expect only("square thru{said}").quarters == 3
    expect only("circle left{said}").quarters == 4
  }

  for mark in [":", ".", " /"] { expect only("square thru{mark} {fraction}").quarters == 4 }
  expect only("square thru, three quarter mile").quarters == 4
}

test "a square thru's count can be in brackets, or be three quarters after a comma" {
  script = "Heads square thru{each(" (3)", ", three quarters")}"
  expect drawn(script) == drawn("Heads square thru three") and beats(script) == [8]
}

test "any call but a swing is unknown if it's to be done more than once" {
  again = each("twice", "once and a half", "once-and-a-half", "once & a ½")
  for (said, known) in every_call {
    call = known else continue
    if call is :swing_partner | :swing_corner {
      expect find_cues("{said} {again}") == find_cues(said)
    } else {
      expect is_unknown("{said} {again}")
    }

    expect find_cues("{said}, {again}") == find_cues(said)
    expect find_cues("{said} think {again}") == find_cues(said)
  }
}

test "a call with any count or fraction is unknown if it's to be done more than once" {
  amounts =
    sayings(vocabulary.fractions).map(it => it.0) + sayings(vocabulary.hands).map(it => it.0)
  for amount in amounts { expect is_unknown("square thru {amount} twice") }
  expect is_unknown("circle left halfway once and a half")
}

test "the half of a half sashay doesn't make a call once and a half" {
  expect orders("dosado once and a half sashay") == orders("dosado, rollaway")
}

test "a call that's to be done twice stops the dancers, unless it's a swing" {
  script = "Heads star thru twice"
  expect underlined(script) == [(script, :unknown_call)] and beats(script) == [0]
  expect danced("Swing your partner twice around") == danced("Swing your partner")
  expect beats("Swing your partner twice around") == [8]
}
