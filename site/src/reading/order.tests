// The ways to word a call.
import ../helpers/readings { find_cues, marked, only, orders }
import ../helpers/sayings { nameless_calls }
import ../helpers/scripts { beats, drawn }

test "every call is known by its title, though a run or a trade needs a name" {
  for call in nameless_calls { expect only(call.title) == Order { call } }
  for call in Call.all {
    expect only("sides {call.title}") == Order { who: :sides, call }
  }
}

test "the longest phrase wins" {
  expect only("circle left to a line").call == :circle_to_a_line
  expect only("all four ladies chain").call == :four_ladies_chain
  expect only("dosado your corner").call == :dosado_corner
}

test "a corner or a partner is the same with or without the word your" {
  verb = each("swing", "dosado", "dosido", "do-si-do", "dos a dos", "dosado with", "do sa do with")
  mate = each("corner", "corners", "partner", "partners")
  line = "{each("", "gents ")}{verb} your {mate}{each("", " to a wave", " and promenade")}"
  expect not orders(line).is_empty()
  expect orders(line.replace("your ", "")) == orders(line)
}

test "a partner trade keeps its first word, and no other word makes a swing a call" {
  expect only("swing partner trade").call == :partner_trade
  expect marked("dosado partner trade do-si-do partners trade")
    == ["dosado", "partner trade", "do-si-do", "partners trade"]
  expect find_cues("Swing, partner, swing honey, swing girl, swing. Corner store").is_empty()
}

test "swing corner is a call" {
  expect drawn("Heads square thru, swing corner, promenade")
    == ["G2v B3v / B4> G1< / G3> B2< / B1^ G4^"]
}

test "however a rollaway and its sashay are said, a comma or a dash leaves them one call" {
  roll = each("rollaway", "roll away", "whirl away")
  sashay = each("with a half sashay", "to a ½ sashay", "half sashay")
  for mark in ["", ",", " —", " --"] {
    line = "ends {roll}{mark} {sashay}"
    expect only(line) == Order { who: :ends, call: :rollaway } and marked(line) == [line]
  }

  for mark in [".", "!", ":", ", and"] { expect orders("rollaway{mark} {sashay}").size == 2 }
}

test "a rollaway with a half sashay is one call, across a comma" {
  script = "Rollaway, with a half sashay"
  expect drawn(script) == ["B3v G3v / G4> B2< / B4> G2< / G1^ B1^"] and beats(script) == [4]
}

test "a call that's said again by its title is read again" {
  mark = each(",", " —")
  for call in nameless_calls {
    expect orders("{call.title}{mark} {call.title}") == [Order { call }, Order { call }]
  }
}

test "however a dosado is said, it can be to a wave" {
  mate = each("", " your corner", " with the corner", " corner", " your partner", " your own")
  dosado = "{each("", "heads ")}{each("dosado", "dosido", "do-si-do", "dos a dos")}{mate}"
  for line in ["{dosado} to a wave", "{dosado} to an ocean wave"] {
    expect only(line).call == :dosado_to_a_wave and marked(line) == [line]
  }

  expect only("{dosado} to a tune and wave") == only(dosado)
}

// Returns each way to begin a call that ends in a wave, with the order that it gives. These are
// written out, since a wording that the vocabulary lacks can't be drawn from it.
fn wave_openings() -> List<(Text, Order)> {
  var openings =
    ["step to", "step into", "make"].map(it => (Text(it), Order { call: :step_to_a_wave }))
  mates: List<(Text, Call?)> = [
    ("", none), (" your corner", :dosado_corner), (" with partner", :dosado_partner),
  ]
  for dosado in ["dosado", "dosido", "do-si-do", "dos-a-dos"] {
    for (mate, begins_with) in mates {
      for way in ["", " all the way around", " all the way round"] {
        order = Order { call: :dosado_to_a_wave, begins_with }
        openings += ["to", "into"].map(to => ("{dosado}{mate}{way} {to}", order))
      }
    }
  }

  openings
}

test "however a wave is asked for, it's that call, or an unknown one if it's left-hand" {
  wave = each("wave", "ocean wave")
  hand = each("", " right-hand", " right hand", " left-hand", " left hand")
  for (opening, order) in wave_openings() {
    line = "{opening} {if hand == "" and wave != "wave" { "an" } else { "a" }}{hand} {wave}"
    expect orders(line) == [if hand.contains("left") { none } else { some(order) }]
    expect marked(line) == [line]
  }
}

test "only some of the words for a wave, or a mark among them, makes no wave" {
  rest = each("a right wave", "a left wave", "a hand wave", "a right-hand", "a left, hand wave")
  for (opening, _) in wave_openings() { expect find_cues("{opening} {rest}") == find_cues(opening) }

  for way in [", all the way around", " all the way around,", " all the way", " around"] {
    expect only("dosado{way} to a wave").call == :dosado
  }

  expect find_cues("step all the way around to a wave").is_empty()
}
