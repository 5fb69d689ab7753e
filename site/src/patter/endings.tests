import ../dance/calls { Call, Who }
import ../dance/perform { perform }
import ../dance/search { repertoire }
import ../helpers/readings { only }
import ./call_book { possible_steps }
import ./standing { Standing, start }

test "an ending rhymes, and goes below what's written" {
  best = suggest(each("Heads square thru", "Heads square thru\n"))[0]
  expect best.script
    == "Heads square thru\nAllemande left, now quick and deft\nPromenade home where the buffalo roam"
  expect best.lines.map(line => line.beats()) == [8, 16]
}

test "a note that's still open is closed before a line is added, and no other is" {
  step = Step { call: :allemande_left }
  for (foot, closed) in [
    ("[Spares:\nBend the line", "[Spares:\nBend the line]\n"),
    ("[Spares:\n", "[Spares:\n]\n"),
    ("[one] [two [three", "[one] [two [three]\n"),
    ("[one [two]", "[one [two]\n"),
    ("[one]]\n", "[one]]\n"),
  ] {
    (script, above) = ("Heads square thru\n{foot}", "Heads square thru\n{closed}")
    expect with_verse(script, step) == "{above}Allemande left, now quick and deft"
    best = suggest(script)[0]
    expect best.script == above + best.lines.map(line => line.text).join("\n")
    expect best.lines.map(line => line.beats()) == [8, 16]
  }
}

test "an ending from two-faced lines uses their calls, in rhyme" {
  best = suggest("Heads square thru, swing thru, boys run")[0]
  expect best.lines.map(line => line.text) == [
    "Wheel and deal and kick up your heel",
    "Allemande left, now quick and deft",
    "Promenade home, no more to roam",
  ]
}

test "every call that the search can ask for has a rhyme" {
  for step in repertoire {
    expect wording.verse(step, :everybody, 0) != wording.title(step)
  }
}

test "there's no ending for dancers who are home, or stuck" {
  expect suggest(each("", "circle left", "heads star thru\nbend the line")).is_empty()
}

test "a script ends at home only if it can all be danced, and leaves each with their own partner" {
  expect ends_at_home("heads square thru, allemande left, promenade")
  expect not ends_at_home("heads square thru, swing your corner, promenade")
  expect not ends_at_home("bend the line")
  expect not ends_at_home("circle left halfway")
}

test "every verse that the search can ask for reads back as its step, whoever was working" {
  working = each(Who.everybody, Who.heads, Who.sides, Who.centers)
  for step in repertoire {
    for number in 0..5 {
      expect Standing { ..start, working }.step_for(only(wording.verse(step, working, number)))
        == step
    }
  }
}

test "dancers who are thoroughly scrambled still get home" {
  script = each(
    "heads square thru. sides rollaway. circle to a line. centers square thru 2. heads U-turn back. centers U-turn back",
    "swing your corner. heads square thru 2. heads pass thru. sides star thru. centers circle left 1/4",
  )
  expect suggest(script).first() is some(best) and best.lines.size <= 9
}

const last_words: List<Text> = [
  "Heads, listen up now,",
  "Sides,\n",
  "Come on centers, ",
  "First couple,",
  "Everybody,",
  "Sides, listen up,\nand don’t be slow,\n",
  "Heads,\n\n",
  "Sides, [wait]",
  "Sides, [wait",
  "Sides, [wait\n",
  "[Sides,",
]

test "an ending is offered, and gets home, whoever was spoken to last" {
  figure = each("Heads square thru", "Four ladies chain", "Heads pass thru", "Sides star thru")
  for words in last_words {
    script = "{figure}\n{words}"
    endings = suggest(script)
    expect endings.size == suggest(figure).size and not endings.is_empty()
    for ending in endings {
      verses = ending.lines.map(line => line.text).join("\n")
      closed = if words.contains("[") and not words.contains("]") { "{script}]" } else { script }
      expect ends_at_home("{closed.strip_suffix("\n") else closed}\n{verses}")
    }
  }
}

test "a verse is danced as the step that was asked for, whoever was spoken to last" {
  figure = each("", "Heads pass thru", "Heads square thru", "Heads square thru, dive thru")
  end = standing_after(follow(figure)) else panic("it can be danced")
  for step in possible_steps(end) + repertoire {
    wanted = perform(end.formation, step) catch _ { continue }
    for words in last_words {
      expect follow(with_verse("{figure}\n{words}", step)).last()?.performances() == [wanted]
    }
  }
}
