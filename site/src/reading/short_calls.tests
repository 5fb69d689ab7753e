// "Roll away", "turn back", "run" and "trade", which are calls only straight after a name.
import ../dance/calls { Call }
import ../helpers/readings { find_cues, only, order_for, orders, orders_below }
import ../helpers/sayings { every_call, every_name }
import ../helpers/scripts { beats, danced, dancers, drawn, girls_facing_out, outcomes }
import ./order { Order }
import ./reader { read_line }

test "roll away and turn back are calls after a name" {
  expect drawn("Heads roll-away") == ["B3v G3v / B4> G2< / G4> B2< / G1^ B1^"]
  expect drawn("Girls turn back") == [girls_facing_out]
  expect beats("Heads roll-away\nGirls turn back") == [4, 2]
  expect outcomes("Troubles all roll away") == []
}

test "run and trade are only talk without a name, and so is a run to the middle" {
  expect outcomes("Run like a rabbit, trade your mule, and wave goodbye") == []
  script = "Heads, run to the middle and star thru"
  expect danced(script) == danced("Heads star thru") and beats(script) == [6]
  expect danced("Heads, run up to the middle and back") == danced("Heads forward and back")
}

test "straight after any name but a bare all, a short call reads as its full one does" {
  (short, full) = each(("roll away", "rollaway"), ("turn back", "U-turn back"))
  for (name, _) in every_name.filter(saying => saying.0 != "all") {
    for frame in ["{name} _", "Heads wait while {name} _", "{name} _ twice", "{name} _ halfway"] {
      expect orders(frame.replace("_", short)) == orders(frame.replace("_", full))
    }

    // A comma is no obstacle to a name that would take the full call, on its line or the next.
    if name.ends_with(",") { continue }
    taken = orders("{name}, {full}").filter(order => order != only(full))
    expect orders("{name}, {short}") == taken
    carried = read_line("{name},").waiting
    if carried is none { continue }
    expect read_line(short, carried: carried).cues.map(cue => cue.order) == taken
  }
}

test "a short call is filler anywhere but straight after a name" {
  before = each(
    "",
    "Don’t",
    "All",
    "Heads, y’all",
    "Heads, don’t",
    "Girls now",
    "Heads!",
    "Come on boys,",
    "Face the sides",
    "Let your heads",
  )
  short = each("roll away", "turn back", "run", "trade")
  expect find_cues("{before} {short}").is_empty()
  expect read_line(short, carried: read_line("{before},").waiting).cues.is_empty()
}

test "a run or a trade is read wherever turn back is, unless it's for couples" {
  call = each(Call.run, Call.trade)
  frame = each("_ %", "Heads wait while _ %", "_ % twice", "_, %", "_ now %")
  for (name, who) in every_name {
    line = frame.replace("_", name)
    is_for_couples = line.contains("couples %") or (who == :ends and line.contains("couples, %"))
    meant =
      orders(line.replace("%", "turn back")).map(it => it.map(order => Order { ..order, call }))
    expect orders(line.replace("%", call.title)) == if is_for_couples { [none] } else { meant }
  }
}

test "a run to the middle is filler after any name, and a trade by is itself" {
  middle = each("to the middle", "to the center", "into the middle", "up to the middle")
  for (name, who) in every_name {
    expect orders("{name} run {middle}") == [] and orders("{name}, run {middle}") == []
    expect orders("{name} trade by") == [order_for(who, :trade_by)]
  }
}

test "wherever a name takes a trade, and run reads as it would with the name said again" {
  (above, before) =
    each(("", "_"), ("", "_,"), ("", "Heads wait while _"), ("", "_ now"), ("_,", ""))
  run = each("and run", "& RUN", "’n’ run", "and then run")
  tails: List<Text> = ["", " for the hills", " twice", " halfway", " and run", ", pass thru"]
  to_the_middle: List<Text> = [" to the middle", " into the center", " up to the middle and back"]
  for (name, _) in every_name {
    (first, trade) = (above.replace("_", name), "{before.replace("_", name)} trade")
    alone = orders_below(first, trade)
    for tail in tails + to_the_middle {
      meant = if alone is [some(order)] and not to_the_middle.has(tail) {
        alone + orders("{order.who?.name else ""} run{tail}")
      } else {
        orders_below(first, "{trade} and hop{tail}")
      }

      expect orders_below(first, "{trade} {run}{tail}") == meant
    }
  }
}

test "the words and run are filler after any call but a named trade, or with anything in the way" {
  for said in every_call.map(saying => saying.0) + ["roll away", "turn back", "run"] {
    expect find_cues("boys {said} and run") == find_cues("boys {said}")
    expect find_cues("boys {said} and then run") == find_cues("boys {said}")
  }

  for gap in [",", " —", ".", " now", " halfway", " twice", ", don’t trade"] {
    expect find_cues("boys trade{gap} and run") == find_cues("boys trade{gap}")
  }

  expect find_cues("boys trade and, run") == find_cues("boys trade")
  expect orders_below("Heads trade,", "and run") + orders_below("Heads trade and", "run") == []
}

test "boys who trade and run dance both calls" {
  script = "Heads square thru, swing thru, boys trade and run"
  expect drawn(script) == ["B4> B3> / G3> G2> / G4< G1< / B1< B2<"] and beats(script) == [24]
  expect dancers(script) == [:heads, :everybody, :boys, :boys]
}

test "boys who trade and then run dance both calls" {
  script = "Heads square thru, swing thru half by the right, boys trade and then run"
  expect drawn(script) == ["B4> B3> / G3> G2> / G4< G1< / B1< B2<"] and beats(script) == [24]
}

test "a run to the middle is still filler after a trade, and so is a run after a partner trade" {
  script = "Heads square thru, swing thru, boys trade and run to the middle"
  expect drawn(script) == ["G3> G2> / B4< B3< / B1> B2> / G4< G1<"] and beats(script) == [20]
  expect danced(script).size == 3

  hills = "Heads pass thru, partner trade and run for the hills"
  expect danced(hills).size == 2 and beats(hills) == [8]
}
