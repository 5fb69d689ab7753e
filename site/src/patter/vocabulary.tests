// The claims take these tables as given, so it's these tests that notice a careless new phrase.
import ./pattern { longest, spellings }
import ./words { split }

// Returns every way to say any of the phrases, with its meaning.
pub fn sayings<T: Copy>(known: [Phrase<T>]) -> List<(Text, T)> {
  known.flat_map(phrase => spellings(phrase.pattern).map(text => (text, phrase.meaning)))
}

fn misread<T: Copy + Equal>(known: [Phrase<T>]) -> List<Text> {
  sayings(known)
    .filter(((text, meaning)) => longest(known, split(text)) != some((meaning, split(text).size)))
    .map(saying => saying.0)
}

test "every phrase can be typed, and has only one meaning" {
  expect misread(call_names) == []
  expect misread(dancer_names) + misread(ladies_names) + misread(idioms) == []
  expect misread(fractions) + misread(hands) == []
}

// The shorter a phrase is, the likelier it is to turn up in chatter.
fn calls_of_size(size: Size, is_danced: Bool) -> Text {
  sayings(call_names)
    .filter(((text, call)) => split(text).size == size and (call is not none) == is_danced)
    .map(saying => saying.0)
    .join(", ")
}

test "only these words are calls by themselves" {
  expect calls_of_size(1, true) == "dosado, dosido, rollaway, promenade"
  expect calls_of_size(1, false) == "flutterwheel, cloverleaf, circulate, recycle"
}

test "only these pairs of words move anyone" {
  pairs = """
    circle left, circle right, dosado corner, dosado corners, dosido corner, dosido corners,
    dosado partner, dosado partners, dosido partner, dosido partners, pass thru, pass through,
    partner trade, partners trade, california twirl, half sashay, star thru, star through,
    ladies chain, girls chain, square thru, square through, lead right, dive thru, dive through,
    trade by, swing partner, swing partners, swing corner, swing corners, allemande left,
    alamand left, alaman left, allemand left, left allemande, promenade home, promenade outside
    """
  expect calls_of_size(2, true) == pairs.replace("\n", " ")
}
