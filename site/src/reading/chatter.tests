// The claims cover swapping one run of plain words for another. These tests put chatter where there
// was none, and use the vocabulary's own words as chatter.
import ../dance/calls { Call, Quarters, Who }
import ../helpers/readings { orders }
import ../helpers/sayings { every_call, every_name, nameless_calls, order_meant, sayings }
import ../reading/vocabulary
import ./order { Order }

test "chatter on either side of any call leaves it as it was" {
  before = each("", "hurry ", "hurry, ", "hurry! ", "now ", "and ")
  after = each("", " folks", ", folks", "! folks", " now", " and")
  for (said, known) in every_call {
    expect orders("{before}{said}{after}") == [known.map(call => order_meant(said, call))]
  }
}

// Returns each word that's in any phrase or list, once.
fn known_words() -> List<Text> {
  phrases = every_call.map(it => it.0)
    + sayings(vocabulary.short_calls).map(it => it.0)
    + sayings(vocabulary.trade_sequels).map(it => it.0)
    + every_name.map(it => it.0)
    + sayings(vocabulary.idioms).map(it => it.0)
    + sayings(vocabulary.fractions).map(it => it.0)
    + sayings(vocabulary.hands).map(it => it.0)
    + sayings(vocabulary.repeats).map(it => it.0)
    + vocabulary.links
    + vocabulary.lead_ins
  var words = List<Text>()
  for word in phrases.join(" ").split(' ') {
    if not words.has(word) { words.push(word) }
  }

  words.sorted()
}

fn words_that_change_a_call(line: fn(Str, Str) -> Text) -> Text {
  known_words()
    .filter(
      word => orders(word).is_empty()
        and nameless_calls.any(call => orders(line(word, call.title)) != [Order { call }])
    )
    .join(" ")
}

// Each is a name or an amount, or makes another phrase, as in "circle right and left thru".
test "only these words change a call that they're next to" {
  before = """
    1/2 alaman alamand all allemand allemande box boys center centers centre centres circle couple
    couples crossover double end ends everybody everyone ferris flutter four gals gentlemen gents
    girls grand half head heads inside insides ladies lead left men outside outsides partner
    partners reverse side sides split veer ½
    """
  expect words_that_change_a_call((word, call) => "{word} {call}") == before.replace("\n", " ")
  expect words_that_change_a_call((word, call) => "{call} {word}")
    == "1/2 1/4 3/4 corner corners five half halfway partner partners six three twice two ¼ ½ ¾"
}

test "across a comma, only a name before a call changes it, or a square thru's three quarters" {
  names = """
    boys centers centres ends everybody everyone gals gentlemen gents girls heads insides ladies men
    outsides sides
    """
  expect words_that_change_a_call((word, call) => "{word}, {call}") == names.replace("\n", " ")
  expect words_that_change_a_call((word, call) => "{call}, {word}") == "3/4 ¾"
}

// No run of these is a call, a name or a fraction, though many are part of one.
const asides: List<Text> = [
  "hurry", "yee-haw", "don’t", "ñandú", "77", "barn", "the", "and", "now", "you", "with", "come",
  "fall", "ring", "old", "down", ",",
]

type Aside = List<u8> where it.size <= 40

fn aside(picks: [u8]) -> Text { picks.map(pick => asides[pick % asides.size]).join(" ") }

type Addressed = nobody | heads | sides | centers | everybody

data Sentence {
  to: Addressed,
  between: Aside,
  spelling: u16,
  call: Call,
  quarters: Quarters,
  after: Aside,
}

test "a line is read as it was meant, whatever chatter is around its calls" (
  sentences: List<Sentence>,
) {
  var line = "", meant = List<Order?>()
  for it in sentences {
    if it.call.needs_name() {
      line.add("{aside(it.between)}. Boys {it.call.title} {aside(it.after)}. ")
      meant.push(Order { who: :boys, call: it.call })
      continue
    }

    spellings = every_call.filter(saying => saying.1 == it.call)
    call = spellings[it.spelling % spellings.size].0
    who = Who.from_name(it.to.name)
    fraction = ["1/4", "halfway", "three quarters", ""][it.quarters - 1]
    line.add("{who?.name else ""} {aside(it.between)} {call} {fraction} {aside(it.after)}. ")
    meant.push(Order { ..order_meant(call, it.call), who, quarters: it.quarters })
  }

  expect orders(line) == meant
}
