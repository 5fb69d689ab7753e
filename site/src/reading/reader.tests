import ../dance/calls { Call }
import ../helpers/readings { find_cues, marked, only, order_for, orders, orders_below }
import ../helpers/sayings { every_call, every_name, nameless_calls }

test "calls are found in the chatter, however they're spelled" {
  line = "Well now, HEADS pass through and don’t be slow — partner trade & do-si-do!"
  expect marked(line) == ["HEADS pass through", "partner trade", "do-si-do"]
  expect orders(line) == [
    Order { who: :heads, call: :pass_thru },
    Order { call: :partner_trade },
    Order { call: :dosado },
  ]
  expect only("Right ’n’ left thru").call == :right_and_left_thru
  expect only("right & left grand").call == :right_and_left_grand
}

test "every call is known by its title, though a run or a trade needs a name" {
  for call in nameless_calls { expect only(call.title) == Order { call } }
  for call in Call.all {
    expect only("sides {call.title}") == Order { who: :sides, call }
  }
}

test "the longest phrase wins" {
  expect only("circle left to a line").call == :circle_to_a_line
  expect only("all four ladies chain").call == :four_ladies_chain
  expect only("dosado your corner").call == :dosado_corner
}

test "talk that only sounds like a call is filler" {
  line = each(
    "",
    "Let it pass. Through the door",
    "My partner, trade him for a mule",
    "Chicken in the bread pan pickin' out dough",
    "The compass through the semicircle left",
    "Heads and sides, left and right",
  )
  expect find_cues(line).is_empty()
}

// A cue that has a name begins at the name.
fn marks(line: Str, cue: Cue, call: Str) -> Bool {
  text = line[cue.start..cue.end]
  if cue.order == only(call) { text == call } else { text.ends_with(call) }
}

test "a name is marked with its call across a stop" {
  expect marked(". pass thru .heads. star thru") == ["pass thru", "heads. star thru"]
}

test "cues are in order and lie on whole characters, in any text" (before: Text, between: Text) {
  line = "{before}. pass thru .{between}. star thru"
  cues = find_cues(line)
  expect cues.any(cue => marks(line, cue, "pass thru"))
  expect cues.last() is some(last) and marks(line, last, "star thru")
  for i in 1..cues.size { expect cues[i - 1].end <= cues[i].start }
}

test "however a dosado is said, it can be to a wave" {
  mate = each("", " your corner", " with the corner", " corner", " your partner", " your own")
  dosado = "{each("", "heads ")}{each("dosado", "dosido", "do-si-do", "dos a dos")}{mate}"
  for line in ["{dosado} to a wave", "{dosado} to an ocean wave"] {
    expect only(line).call == :dosado_to_a_wave and marked(line) == [line]
  }

  expect only("{dosado} to a tune and wave") == only(dosado)
}

test "a corner or a partner is the same with or without the word your" {
  verb = each("swing", "dosado", "dosido", "do-si-do", "dos a dos", "dosado with", "do sa do with")
  mate = each("corner", "corners", "partner", "partners")
  line = "{each("", "gents ")}{verb} your {mate}{each("", " to a wave", " and promenade")}"
  expect not orders(line).is_empty()
  expect orders(line.replace("your ", "")) == orders(line)
}

test "a partner trade keeps its first word, and no other word makes a swing a call" {
  expect only("swing partner trade").call == :partner_trade
  expect marked("dosado partner trade do-si-do partners trade")
    == ["dosado", "partner trade", "do-si-do", "partners trade"]
  expect find_cues("Swing, partner, swing honey, swing girl, swing. Corner store").is_empty()
}

test "everyday chatter is what the claim about plain words is about" {
  line = split("Heads, hurry along folks, pass thru like cowboys")
  claim Pair {
    one: line,
    other: split("Heads, quick, pass thru like cowboys"),
    before: 2,
    after: 5,
  }.differs_plainly()

  claim Pair { one: line, other: line[..8], before: 8, after: 0 }.differs_plainly()
  claim not Pair { one: line, other: line[..7], before: 7, after: 0 }.differs_plainly()
}

test "anything but a letter or a digit parts two calls" {
  for code in 32..127 {
    mark = Char(u8(code))
    if mark is 'a'..='z' | 'A'..='Z' | '0'..='9' { continue }
    for first in ["star thru", "circle left 3/4"] {
      expect orders("{first}{mark}pass thru") == [only(first), only("pass thru")]
    }
  }
}

test "wherever they fall, hyphens together read as a dash, and one alone as a space" {
  hyphen = each("-", "\u{2010}", "\u{2011}")
  said = "Heads circle left halfway round come on boys do si do square thru 3".split(' ').list()
  for at in 0..=said.size {
    (before, after) = (said[..at].join(" "), said[at..].join(" "))
    for gap in ["", " "] {
      for count in 1..=4 {
        typed = "{before}{gap}{hyphen.repeat(count)}{gap}{after}"
        expect orders(typed) == orders("{before}{if count == 1 { " " } else { "—" }}{after}")
      }
    }
  }
}

test "however a rollaway and its sashay are said, a comma or a dash leaves them one call" {
  roll = each("rollaway", "roll away", "whirl away")
  sashay = each("with a half sashay", "to a ½ sashay", "half sashay")
  for mark in ["", ",", " —", " --"] {
    line = "ends {roll}{mark} {sashay}"
    expect only(line) == Order { who: :ends, call: :rollaway } and marked(line) == [line]
  }

  for mark in [".", "!", ":", ", and"] { expect orders("rollaway{mark} {sashay}").size == 2 }
}

test "any other call that's said again is read again" {
  mark = each(",", " —")
  for call in nameless_calls {
    expect orders("{call.title}{mark} {call.title}") == [Order { call }, Order { call }]
  }
}

test "straight after any name but a bare all, a short call reads as its full one does" {
  (short, full) = each(("roll away", "rollaway"), ("turn back", "U-turn back"))
  for (name, _) in every_name.filter(saying => saying.0 != "all") {
    for frame in ["{name} _", "Heads wait while {name} _", "{name} _ twice", "{name} _ halfway"] {
      expect orders(frame.replace("_", short)) == orders(frame.replace("_", full))
    }

    // A comma is no obstacle to a name that would take the full call, on its line or the next.
    if name.ends_with(",") { continue }
    taken = orders("{name}, {full}").filter(order => order != only(full))
    expect orders("{name}, {short}") == taken
    carried = read_line("{name},").waiting
    if carried is none { continue }
    expect read_line(short, carried: carried).cues.map(cue => cue.order) == taken
  }
}

test "anywhere else a short call is filler" {
  before = each(
    "",
    "Don’t",
    "All",
    "Heads, y’all",
    "Heads, don’t",
    "Girls now",
    "Heads!",
    "Come on boys,",
    "Face the sides",
    "Let your heads",
  )
  short = each("roll away", "turn back", "run", "trade")
  expect find_cues("{before} {short}").is_empty()
  expect read_line(short, carried: read_line("{before},").waiting).cues.is_empty()
}

test "a run or a trade is read wherever turn back is, unless it's for couples" {
  call = each(Call.run, Call.trade)
  frame = each("_ %", "Heads wait while _ %", "_ % twice", "_, %", "_ now %")
  for (name, who) in every_name {
    line = frame.replace("_", name)
    is_for_couples = line.contains("couples %") or (who == :ends and line.contains("couples, %"))
    meant =
      orders(line.replace("%", "turn back")).map(it => it.map(order => Order { ..order, call }))
    expect orders(line.replace("%", call.title)) == if is_for_couples { [none] } else { meant }
  }
}

test "a run to the middle is filler after any name, and a trade by is itself" {
  middle = each("to the middle", "to the center", "into the middle", "up to the middle")
  for (name, who) in every_name {
    expect orders("{name} run {middle}") == [] and orders("{name}, run {middle}") == []
    expect orders("{name} trade by") == [order_for(who, :trade_by)]
  }
}

test "wherever a name takes a trade, and run reads as it would with the name said again" {
  (above, before) =
    each(("", "_"), ("", "_,"), ("", "Heads wait while _"), ("", "_ now"), ("_,", ""))
  run = each("and run", "& RUN", "’n’ run", "and then run")
  tails: List<Text> = ["", " for the hills", " twice", " halfway", " and run", ", pass thru"]
  to_the_middle: List<Text> = [" to the middle", " into the center", " up to the middle and back"]
  for (name, _) in every_name {
    (first, trade) = (above.replace("_", name), "{before.replace("_", name)} trade")
    alone = orders_below(first, trade)
    for tail in tails + to_the_middle {
      meant = if alone is [some(order)] and not to_the_middle.has(tail) {
        alone + orders("{order.who?.name else ""} run{tail}")
      } else {
        orders_below(first, "{trade} and hop{tail}")
      }

      expect orders_below(first, "{trade} {run}{tail}") == meant
    }
  }
}

test "and run is filler after any other call, or with anything in the way" {
  for said in every_call.map(saying => saying.0) + ["roll away", "turn back", "run"] {
    expect find_cues("boys {said} and run") == find_cues("boys {said}")
    expect find_cues("boys {said} and then run") == find_cues("boys {said}")
  }

  for gap in [",", " —", ".", " now", " halfway", " twice", ", don’t trade"] {
    expect find_cues("boys trade{gap} and run") == find_cues("boys trade{gap}")
  }

  expect find_cues("boys trade and, run") == find_cues("boys trade")
  expect orders_below("Heads trade,", "and run") + orders_below("Heads trade and", "run") == []
}

// Returns each way to begin a call that ends in a wave, with the order that it gives. These are
// written out, since a wording that the vocabulary lacks can't be drawn from it.
fn wave_openings() -> List<(Text, Order)> {
  var openings =
    ["step to", "step into", "make"].map(it => (Text(it), Order { call: :step_to_a_wave }))
  mates: List<(Text, Call?)> = [
    ("", none), (" your corner", :dosado_corner), (" with partner", :dosado_partner),
  ]
  for dosado in ["dosado", "dosido", "do-si-do", "dos-a-dos"] {
    for (mate, begins_with) in mates {
      for way in ["", " all the way around", " all the way round"] {
        order = Order { call: :dosado_to_a_wave, begins_with }
        openings += ["to", "into"].map(to => ("{dosado}{mate}{way} {to}", order))
      }
    }
  }

  openings
}

test "however a wave is asked for, it's that call, or an unknown one if it's left-hand" {
  wave = each("wave", "ocean wave")
  hand = each("", " right-hand", " right hand", " left-hand", " left hand")
  for (opening, order) in wave_openings() {
    line = "{opening} {if hand == "" and wave != "wave" { "an" } else { "a" }}{hand} {wave}"
    expect orders(line) == [if hand.contains("left") { none } else { some(order) }]
    expect marked(line) == [line]
  }
}

test "part of those words, or a mark among them, makes no wave" {
  rest = each("a right wave", "a left wave", "a hand wave", "a right-hand", "a left, hand wave")
  for (opening, _) in wave_openings() { expect find_cues("{opening} {rest}") == find_cues(opening) }

  for way in [", all the way around", " all the way around,", " all the way", " around"] {
    expect only("dosado{way} to a wave").call == :dosado
  }

  expect find_cues("step all the way around to a wave").is_empty()
}
