// Which call a name takes: past chatter, past marks, and on a later line.
import ../dance/formation { home }
import ../helpers/readings { only, order_for, orders }
import ../helpers/sayings { every_call, every_name, order_meant, sayings }
import ../helpers/scripts { beats, dancers, drawn, girls_facing_out, outcomes, underlined }
import ../helpers/sketch { sketch }
import ./reader { read_line }
import ./words { split }

test "a name right before a call takes it, however the call is said" {
  (name, who) = each(("ends", some(Who.ends)), ("ends now", some(Who.ends)), ("couple one", none))
  for (said, call) in every_call {
    meant = order_for(who, call).map(order => Order { ..order_meant(said, order.call), who })
    expect orders("{name} {said}") == [meant]
  }
}

test "a call that begins inside a name isn't lost when another follows" {
  for (name, _) in every_name {
    for rest in ["trade", "run", "chain", "chain thru", "ladies chain", "square thru"] {
      line = "{name} {rest}"
      expect orders("{line}, pass thru").size == orders(line).size + 1
    }
  }

  expect orders("Head couples trade, pass thru") == [none, Order { call: :pass_thru }]
}

test "chatter after a name doesn't hand its call to anyone else" {
  expect only("Heads, hurry up and partner trade").who == :heads
  expect only("Now the sides, y’all hold your heads high and pass thru").who == :sides
  expect only("Heads! Pass thru").who == :heads
  expect only("Heads stand still while sides pass thru").who == :sides
  expect only("Heads stand still while the side ladies chain").who == :sides
}

test "a name waits through any idiom" {
  for (idiom, _) in sayings(vocabulary.idioms) {
    who = if idiom.ends_with(".") or idiom.ends_with("!") { none } else { some(Who.sides) }
    expect only("Sides, {idiom} partner trade").who == who
  }
}

test "a name in the middle of a clause never takes a call through chatter" {
  for (name, _) in every_name {
    expect only("Come on {name} hurry up, partner trade").who is none
  }
}

test "any other name ends the heads' wait, but for a bare all" {
  for (name, who) in every_name {
    expected = order_for(if name == "all" { some(Who.heads) } else { who }, :circle_left)
    expect orders("Heads take a bow, {name} circle left") == [expected]
  }
}

test "each name waits past a comma or past chatter by its kind, and none past a stop or its call" {
  for (name, who) in every_name.filter(saying => not saying.0.ends_with(",")) {
    is_addressed = who is not some(:ends | :boys | :girls) and not name.starts_with("all")
    takes_comma =
      vocabulary.dancer_names.any(it => it.pattern.measure(split("{name},")) > split(name).size)
    expect (read_line("{name}, hurry up,").waiting is some(it) and it.who == who) == is_addressed
    expect (read_line("{name},").waiting is some(it) and it.who == who)
      == (is_addressed or takes_comma)
    expect not (takes_comma and who is some(:ends | :boys | :girls))
    expect read_line("{name} hurry up. Well,").waiting is none
    expect read_line("{name} pass thru,").waiting is none
  }
}

test "only a mark that ends a sentence ends a wait, and none does straight after the name" {
  for mark in `.!?;…,:()[]{}<>*_~+=#@%|/\-–—♪🎻`.chars {
    who = if ".!?;…".contains("{mark}") { none } else { some(Who.heads) }
    for marks in ["{mark}", "{mark}{mark}{mark}"] {
      expect only("Heads, hurry {marks} partner trade").who == who
      expect only("Heads {marks} partner trade").who == :heads
    }
  }
}

test "a name keeps its call across a dash, a colon or a run of marks" {
  above = each("Heads, listen up —", "Heads, listen up:", "Heads (that’s you)", "Heads...")
  expect dancers("{above} partner trade") == [:heads]
}

test "any name that the page can't follow stops just the calls that the heads would take" {
  opening = each("", "Now the", "Star thru.")
  between = each("hurry up and", "! y’all", "— bow.", "wait while sides", "hurry up,")
  frame = "{opening} _ {between} pass thru, partner trade"
  meant = orders(frame.replace("_", "heads")).map(it => if it?.who == :heads { none } else { it })
  for (name, _) in every_name.filter(((said, who)) => who is none and not said.ends_with(",")) {
    expect orders(frame.replace("_", name)) == meant
  }
}

test "a name that the page can't follow stops the dancers at the call that it waits for" {
  script = "First couple, hurry up and partner trade"
  expect underlined(script) == [(script, :unknown_call)] and drawn(script) == ["nothing"]
  expect drawn("First couple, hurry up,\nPartner trade") == [sketch(home), "nothing"]
}

test "a name waits past the comma at the end of its line" {
  couplet = "Head two couples, here we go,\nPass thru and don't be slow"
  expect drawn(couplet) == [sketch(home), "B1^ G1^ / B4> G2< / G4> B2< / G3v B3v"]
  expect beats(couplet) == [0, 4] and dancers(couplet) == [:heads]
  expect drawn("Heads, listen up now,\nPartner trade")[1] == "B3^ G3^ / B4> G2< / G4> B2< / G1v B1v"
}

test "a blank line, or a line that doesn't end in a comma, ends a name's wait" {
  above = each(
    "Heads, take a bow.",
    "Heads, take a bow",
    "Heads",
    "Heads!",
    "Heads, take a bow;",
    "Heads, take a bow,\n",
    "Heads, take a bow,\n  ",
    "Heads, take a bow,\nand milk the cow",
  )
  expect dancers("{above}\nPartner trade") == [:everybody]
}

test "heads and sides who are named together aren't parted by a line break" {
  opening = each("", "Come on")
  expect dancers("{opening} heads and sides,\nHurry up, partner trade") == [:everybody]
}

const some_names: List<Text> = [
  "heads",
  "side two couples",
  "centers",
  "everybody",
  "all four couples",
  "ladies and gents",
  "all",
  "couples one and three",
  "boys",
  "ends",
  "first couple",
  "head ladies",
  "heads up",
]

const asides: List<Text> = [
  "", "now you", "hurry up,", "hurry up, don’t be slow, and", "hold your heads high,", "y’all", "—",
  "hurry up, —", "take a bow. Well,", "(grin)", "sides,", "come on boys,", "heads or tails,",
  "U-turn back,", "spin the top,", ",",
]

test "a sentence is danced the same whether or not its lines break at its commas" {
  opening = each("", "Come on", "Now the", "Forward and back")
  mark = each("", ",", "!")
  for name in some_names {
    for aside in asides {
      script = "Heads star thru. {opening} {name}{mark} {aside} U-turn back, forward and back"

      // But boys or ends who begin it reach past their comma only on their own line.
      is_cut_off = opening == "" and name is "boys" | "ends" and "{mark}{aside}".starts_with(",")
      unbroken = if is_cut_off { script.replace("{name}{mark} ", "folks{mark} ") } else { script }
      expect outcomes(script.replace(",", ", \n")) == outcomes(unbroken)
    }
  }
}

const boys_girls_and_ends =
  every_name.filter(saying => saying.1 is some(:boys | :girls | :ends)).map(saying => saying.0)

const after_a_name: List<Text> = [
  "U-turn back", "do-si-do", "you all do a partner trade", "hurry up and partner trade", "trade by",
  "ladies chain", "chain", "chain to the left", "chain to the right", "trade", "run", "fold",
  "chain to the right and left grand", "and the boys U-turn back", "and girls U-turn back",
  "and centers U-turn back", "and the inside couples U-turn back", "heads pass thru",
]

test "one mark makes no difference after boys, girls or ends who begin a sentence" {
  opening = each("", "(", "Star thru.", "Yee haw! —")
  mark = each(",", ":", " —", "–", " --", "!")
  for name in boys_girls_and_ends {
    for rest in after_a_name {
      expect orders("{opening} {name}{mark} {rest}") == orders("{opening} {name} {rest}")
    }

    expect orders("{opening} {name}{mark} heads, hurry up and pass thru")
      == orders("{opening} heads pass thru")
    expect read_line("{opening} {name}{mark}").waiting is none
    expect read_line("{opening} {name}{mark} now,").waiting is none
  }
}

test "boys, girls or ends lose their call past any other mark, or past one later in a sentence" {
  frame =
    each("_.", "_?", "_;", "_…", "_ (", "_/", "_,,", "_!!", "_, —", "Now _,", "Hey, _!", "Hey: _ —")
  for name in boys_girls_and_ends {
    for rest in after_a_name {
      expect orders("{frame.replace("_", name)} {rest}") == orders(rest)
    }
  }
}

test "girls who begin a sentence take its call across a mark" {
  script = "Girls{each(",", "!")} U-turn back"
  expect drawn(script) == [girls_facing_out] and beats(script) == [2]
  expect dancers("Come on, boys, promenade") == [:everybody]
  expect beats("Come on, boys, promenade") == [16]
}

test "ends who begin a line take its call across a comma" {
  expect drawn("Heads square thru\nEnds, partner trade")
    == ["B4> G3< B3> G2< / G4> B1< G1> B2<", "G4< G3< B3> B2> / B4< B1< G1> G2>"]
}

test "a promenade isn't the boys' across a mark, though it's the girls' or the ends'" {
  opening = each("", "(", "Star thru.")
  mark = each("", ",", ":", " —", " --", "!")
  rest = each("promenade", "promenade halfway", "now you promenade home")
  for (name, who) in every_name.filter(saying => boys_girls_and_ends.has(saying.0)) {
    meant = Order { ..only(rest), who: if who == :boys and mark != "" { none } else { who } }
    expect orders("{opening} {name}{mark} {rest}") == orders(opening) + [some(meant)]
  }
}

test "boys who are told to promenade after a comma bring their partners" {
  script = "Boys, promenade that pretty little maid"
  expect dancers(script) == [:everybody] and beats(script) == [16]
}
