import random
import ./words { split }

// Returns every way to say the phrase. This isn't in helpers/, since a pattern's slots are private.
pub fn spellings(pattern: Pattern) -> List<Text> {
  var found: List<Text> = [""]
  for slot in pattern.slots {
    longer = found.flat_map(start => slot.choices.map(choice => Text("{start} {choice}".trim())))
    found = if slot.is_optional { found + longer } else { longer }
  }

  found
}

// Where there are too many ways to try, this returns just one of the longest and a few others.
pub fn some_spellings(pattern: Pattern) -> List<Text> {
  var ways = 1
  for slot in pattern.slots {
    ways *= slot.choices.size + if slot.is_optional { 1 } else { 0 }
  }

  if ways <= 128 { return spellings(pattern) }

  var chance = random.new(ways)
  List.filled_by(24, tried => {
    said = pattern.slots.filter(slot => not slot.is_optional or tried == 0 or chance.below(2) == 0)
    said.map(slot => slot.choices[chance.below(slot.choices.size)]).join(" ")
  })
}

fn measured(pattern: Str, line: Str) -> Size { Pattern(pattern).measure(split(line)) }

test "a pattern stands for each of its choices, with and without its optional words" {
  expect spellings(Pattern("two|2? ladies chain unless down"))
    == ["ladies chain", "two ladies chain", "2 ladies chain"]
  expect spellings(Pattern("promenade home?")) == ["promenade", "promenade home"]
}

test measured {
  "head? two? ladies chain", "head two ladies chain"                 => 4
  "head? two? ladies chain", "two ladies chain across"               => 3
  "head? two? ladies chain", "ladies chain"                          => 2
  "head? two? ladies chain", "two head ladies chain"                 => 0
  "head? two? ladies chain", "two ladies"                            => 0
  "head? two? ladies chain", ""                                      => 0
  "swing partner unless and? trade by", "swing partner and trade by" => 0
  "swing partner unless and? trade by", "swing partner trade by"     => 0
  "swing partner unless and? trade by", "swing partner and trade"    => 2
  "swing partner unless and? trade by", "swing partner, trade by"    => 2
}
