// Which dancers a name means, and when words like a name are only talk.
import ../dance/calls { Call, Who }
import ../helpers/readings { only, orders, orders_below }
import ../helpers/sayings { every_name, nameless_calls }
import ../helpers/scripts { beats, dancers, drawn, to_lines, underlined }
import ./order { Order }
import ./reader { read_line }

test "a name before a call chooses the dancers" {
  expect only("Heads, now you go forward and back").who == :heads
  expect only("side two couples star thru").who == :sides
  expect only("head ladies chain") == Order { who: :heads, call: :ladies_chain }
  expect only("boys U-turn back").who == :boys
  expect only("Ladies and gents circle left").who == :everybody
}

test "a place in the set is never dropped from a name" {
  (place, who) = each<(Str, Who)>(
    ("head", :heads),
    ("side", :sides),
    ("center", :centers),
    ("centre", :centers),
    ("inside", :centers),
    ("end", :ends),
    ("outside", :ends),
  )
  opening = each("", "Everybody wait while the ")
  for name in ["{opening}{place}", "{opening}{place} two"] {
    expect only("{name} couples U-turn back").who == who
    expect only("{name} ladies chain").who == who and only("{name} girls chain").who == who
    for few in ["couple", "boys", "gents", "gentlemen", "men", "girls", "gals", "ladies"] {
      expect orders("{name} {few} U-turn back") == [none]
    }
  }
}

test "talk that only sounds like a name doesn't choose the dancers" {
  line = each(
    "Two heads are better than one, circle left",
    "Hats on your heads, now circle left",
    "Heads or tails, circle left",
    "Heads are spinning. Circle left",
    "Paint the sides of the barn and circle left",
    "All around the barn, pass thru",
    "Come on boys, promenade",
    "Side by side promenade",
    "I call heads. Circle left",
  )
  expect only(line).who is none
}

test "two halves of the set are everybody, in either order and with or without a the" {
  (ones, others) = each(
    ("heads", "sides"),
    ("head couples", "side couples"),
    ("centers;centres;insides", "ends;outsides"),
    ("boys;gents;gentlemen;men", "girls;gals;ladies"),
  )
  for one in ones.split(';') {
    for other in others.split(';') {
      expect only("{one} and {other} U-turn back").who == :everybody
      expect only("{other} ’n’ {one} U-turn back").who == :everybody
      expect only("{one} U-turn back").who is not (none | some(:everybody))
      for both in ["{one} and the {other}", "{other} & the {one}"] {
        for frame in ["_", "The _, hurry up,", "Come on _ hurry up,", "Sides wait while _"] {
          line = "{frame.replace("_", both)} U-turn back"
          expect orders(line) == orders(line.replace(" the ", " "))
        }
      }
    }
  }
}

fn names_for(who: Who) -> List<Text> {
  every_name.filter(((said, meaning)) => meaning == who and not said.ends_with(",")).map(it => it.0)
}

const frames_for_a_name: List<Text> = [
  "_",
  "_,",
  "The _, hurry up,",
  "Come on _ hurry up,",
  "Sides wait while _",
  "Heads, face the _ and",
]

test "any name for half the set, joined to any for the other half, reads as everybody does" {
  set_time_limit(5m)
  (first, second) = each<(Who, Who)>((:heads, :sides), (:centers, :ends), (:boys, :girls))
  link = each("and", "and the")
  for frame in frames_for_a_name {
    meant = orders("{frame.replace("_", "everybody")} U-turn back")
    for one in names_for(first) {
      for other in names_for(second) {
        for both in ["{one} {link} {other}", "{other} {link} {one}"] {
          expect (both, orders("{frame.replace("_", both)} U-turn back")) == (both, meant)
        }
      }
    }
  }
}

test "heads and the sides are everybody" {
  expect drawn("Heads and the sides partner trade") == ["B3^ G3^ / G4< B2> / B4< G2> / G1v B1v"]
}

test "two halves of the set are everybody, though they're named in different ways" {
  both = each(
    "Heads and side couples",
    "Head couples and the sides",
    "Couples 1 and 3 and couples 2 and 4",
  )
  expect drawn("{both} partner trade") == ["B3^ G3^ / G4< B2> / B4< G2> / G1v B1v"]
  expect dancers("Heads square thru, inside and outside couples partner trade")[1] == :everybody
}

test "a call goes to all of those who are named, and to nobody else" {
  expect dancers("Sides and heads partner trade") == [:everybody]
  expect dancers("Heads square thru, outside couples partner trade") == [:heads, :ends]
  expect dancers("Heads stand still while the side two ladies chain") == [:sides]
  expect underlined("{to_lines}, center ladies chain")
    == [("center ladies chain", :girl_not_on_right)]
}

// These are written out, since a name that the vocabulary lacks can't be drawn from it.
const couple_numbers: List<List<Text>> = [
  ["one", "1", "#1", "# one", "first", "1st", "#1st"],
  ["two", "2", "#2", "# two", "second", "2nd", "#2nd"],
  ["three", "3", "#3", "# three", "third", "3rd", "#3rd"],
  ["four", "4", "#4", "# four", "fourth", "4th", "#4th"],
]

fn expect_read_alike(name: Str, plain: Str) {
  for frame in frames_for_a_name + ["Come on _", "Come on _,"] {
    expect (name, orders("{frame.replace("_", name)} U-turn back"))
      == (name, orders("{frame.replace("_", plain)} U-turn back"))
  }
}

test "any two couples by number are the heads or the sides, or else read as first couple does" {
  form = each("couples _", "_ couples", "couple number _", "couples number _")
  for one in 0..4 {
    for other in [1, 2, 3].map(further => (one + further) % 4) {
      plain = match (one % 2, other % 2) {
        (0, 0) => "couples one and three"
        (1, 1) => "couples two and four"
        else => "first couple"
      }

      for first in couple_numbers[one] {
        for second in couple_numbers[other] {
          expect_read_alike(form.replace("_", "{first} and {second}"), plain)
          expect orders("{first} & {second} U-turn back") == orders("{plain} U-turn back")
        }
      }
    }
  }
}

test "one couple, one head or side dancer, and the other two couples read as first couple does" {
  for numbers in couple_numbers {
    for number in numbers[..4] { expect_read_alike("couple {number}", "first couple") }
    for ordinal in numbers[4..] { expect_read_alike("{ordinal} couple", "first couple") }
  }

  for dancer in ["lady", "gent", "girl", "boy"] {
    for place in ["head", "side"] { expect_read_alike("{place} {dancer}", "first couple") }
  }

  expect_read_alike("other two couples", "first couple")
  expect_read_alike(each("1st and 2nd", "fourth and third"), "first couple")
}

test "couple one isn't left waiting by couple one and three" {
  couple = each("Couple", "Couple number")
  expect only("{couple} 1 and 3 pass thru").who == :heads
  expect only("{couple} 2 and 4 pass thru").who == :sides
}

test "counting isn't a name, and outside a name a # is a mark and 4th is talk" {
  count = each("one and two and three and four,", "1 and 2, 3 and 4,", "one and two and away,")
  expect orders("{count} pass thru") == orders("pass thru")
  expect orders("Heads, {count} pass thru") == orders("Heads pass thru")
  expect only("Keep that one and four ladies chain") == only("four ladies chain")
  expect only("square thru #3").quarters == 4 and only("circle left one 4th").quarters == 4
  expect only("square thru #3 hands").quarters == 3
  expect only("Figure # heads hurry up and pass thru").who == :heads
}

test "couples' numbers can be ordinals in figures, have a # or come in either order" {
  heads = each("1st and 3rd couples", "Couples 3 and 1", "Couples #1 and #3")
  expect drawn("{heads} partner trade") == ["B3^ G3^ / B4> G2< / G4> B2< / G1v B1v"]
}

test "a name or a call can be written with digits" {
  expect dancers("Couples 1 & 3 lead right, circle 4 to a line") == [:heads, :everybody]
}

test "other couples by number, the other two and a head lady all stop the dancers" {
  name = each("Couples 1 and 2", "1st couple", "other two couples", "Head lady")
  call = "{name} partner trade"
  expect underlined("The {call}") == [(call, :unknown_call)] and drawn(call) == ["nothing"]
}

test "any name after with the, meet the or face the reads just as a plain word does" {
  verb = each("with", "meet", "face")
  frame = each(
    "_ pass thru",
    "_, pass thru",
    "_ two ladies chain",
    "_, hurry up and pass thru",
    "_,",
    "Heads, _ and pass thru",
    "Heads, _,",
  )
  plain = frame.replace("_", "{verb} the neighbors")
  for (name, _) in every_name {
    line = frame.replace("_", "{verb} the {name}")
    expect orders(line) == orders(plain)
    expect read_line(line).waiting == read_line(plain).waiting
  }
}

test "only the name that's straight after with the is filler" {
  expect only("with the outside ladies chain") == Order { call: :ladies_chain }
  expect only("with the sides, heads pass thru").who == :heads
  expect only("with the sides heads pass thru").who == :heads
  expect only("to begin with, the heads pass thru").who == :heads
}

test "a name that's filler leaves any call after it whole" {
  for name in ["sides", "girls", "outside couple", "outside couples", "side two couples"] {
    for call in nameless_calls {
      line = "face the {name} {call.title}"

      // A name's word still counts where it's a call's own.
      meant = if line.ends_with("couples circulate") { Call.couples_circulate } else { call }
      expect orders(line) == [Order { call: meant }]
    }
  }
}

test "the couple that you dance with isn't given the call" {
  script =
    "Heads square thru, {each("with the outside couple", "meet the sides,")} right and left thru"
  expect underlined(script) == [] and beats(script) == [16]
  expect drawn(script) == drawn("Heads square thru, right and left thru")

  diving = "Heads square thru, right and left thru with the sides, dive thru"
  expect dancers(diving) == [:heads, :everybody, :everybody] and beats(diving) == [22]
}

// Returns the orders on a line, and on the one below it.
fn couplet_orders(above: Str, below: Str) -> List<Order?> {
  orders(above) + orders_below(above, below)
}

test "all join hands reads as everybody join hands at the start of a clause, and nowhere else" {
  opening = each("", "Heads go up", "Heads pass thru", "First couple bow", "Come on boys")
  rest = each(" and circle left", ", pass thru", ", hurry,", ". Pass thru", " sides pass thru")
  starts = vocabulary.lead_ins.map(lead_in => "{opening} {lead_in}")
  for start in starts + [Text(opening), "{opening}, y’", "{opening}, you", "{opening}, we"] {
    meant = if start == "" or starts.has(start) { "everybody" } else { "folks" }
    expect couplet_orders("{start} all join hands{rest}", "Rollaway")
      == couplet_orders("{start} {meant} join hands{rest}", "Rollaway")
  }

  expect orders_below("Heads,", "All join hands{rest}")
    == orders_below("Heads,", "Everybody join hands{rest}")
}

test "all join hands ends the heads' wait, but y'all join hands doesn't" {
  script = "Heads go up to the middle, all join hands and circle left"
  expect dancers(script) == [:everybody] and beats(script) == [16]
  expect dancers("Heads, y'all join hands and circle left") == [:heads]
}
