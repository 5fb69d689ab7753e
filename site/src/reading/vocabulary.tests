// The claims take these tables as given, so it's these tests that notice a careless new phrase.
import ../helpers/sayings { every_name, sayings }
import ./pattern { longest }
import ./words { split }

fn misread<T: Copy + Equal>(known: [Phrase<T>]) -> List<Text> {
  sayings(known)
    .filter(((text, meaning)) => longest(known, split(text)) != some((meaning, split(text).size)))
    .map(saying => saying.0)
}

test "every phrase can be typed, and has only one meaning" {
  expect misread(call_names) + misread(opening_calls) + misread(opening_names) == []
  expect misread(ladies_names) + misread(idioms) == []
  expect every_name.flat_map(((text, who)) => not_meaning(dancer_names, who, text)) == []
  expect misread(fractions) + misread(hands) == []
}

expect every_name.map(saying => split(saying.0).size).max() == max_name_size

// The shorter a phrase is, the likelier it is to turn up in chatter.
fn calls_of_size(size: Size, is_danced: Bool) -> Text {
  sayings(call_names)
    .filter(((text, call)) => split(text).size == size and (call is not none) == is_danced)
    .map(saying => saying.0)
    .sorted()
    .join(", ")
}

test "only these words are calls by themselves" {
  expect calls_of_size(1, true) == "circulate, dosado, dosido, promenade, rollaway"
  expect calls_of_size(1, false) == "cloverleaf, flutterwheel, recycle, separate, zoom"
}

test "only these pairs of words move anyone" {
  pairs = """
    1/2 sashay, alaman left, alamand left, allemand left, allemande left, california twirl,
    circle left, circle right, couples circulate, dive through, dive thru, dosado corner,
    dosado corners, dosado partner, dosado partners, dosido corner, dosido corners, dosido partner,
    dosido partners, ferris wheel, girls chain, half sashay, ladies chain, lead right,
    left allemande, partner trade, partners trade, pass through, pass thru, promenade home,
    promenade outside, square through, square thru, star through, star thru, swing corner,
    swing corners, swing partner, swing partners, swing through, swing thru, trade by, veer left,
    veer right, ½ sashay
    """
  expect calls_of_size(2, true) == pairs.replace("\n", " ")
}

// Returns those of the phrases, which are parted by semicolons, that don't have this meaning.
fn not_meaning<T: Copy + Equal>(known: [Phrase<T>], meaning: T, said: Str) -> List<Text> {
  all = said.split(';').list().map(text => Text(text))
  all.filter(text => longest(known, split(text)) != some((meaning, split(text).size)))
}

test "a call's other names mean that call" {
  (call, said) = each<(Call, Str)>(
    (:circle_left, "circle up eight to the left"),
    (:circle_right, "circle up eight to the right"),
    (:forward_and_back, "forward eight and you fall right back; up to the middle and come on back"),
    (:dosado_corner, "dosido with the corner; dos a dos your corners"),
    (:dosado_partner, "dosido your own; do sa do that partner; dosado partners; do si do partner"),
    (:pass_thru, "pass right on through"),
    (:rollaway, "rollaway with a half sashay; whirl away to a half sashay; half sashay"),
    (:lead_right, "lead on out to the right"),
    (:circle_to_a_line, "circle up four to a line; circle left and make a line"),
    (:swing_partner, "swing that gal; swing your honey; swing partners"),
    (:allemande_left, "alamand left; left allemande"),
    (:right_and_left_grand, "right left grand; grand old right and left; weave that ring"),
    (:promenade, "promenade home; promenade outside; promenade the outside ring"),
  )
  expect not_meaning(call_names, some(Sense { call }), said) == []
}

test "a call's words can say that it's a circle of four, or who a dosado to a wave is with" {
  (sense, said) = each<(Sense, Str)>(
    (Sense { call: :circle_left, of_four: true }, "circle four left; circle up 4 to the left"),
    (Sense { call: :dosado_to_a_wave, begins_with: :dosado_corner }, "dosido corner to a wave"),
    (Sense { call: :dosado_to_a_wave, begins_with: :dosado_partner }, "do si do own to a wave"),
  )
  expect not_meaning(call_names, some(sense), said) == []
}

test "these calls stop the dancers" {
  said = """
    double pass thru; left square thru; half square thru; split square thru; slide thru;
    turn thru; eight chain four; pass to the center; wheel around;
    flutter wheel; reverse flutterwheel; box the gnat; grand square; spin the top;
    tag the line; scoot back; cast off; do paso; chain down the line; touch a quarter; sweep 1/4;
    lead to the left; right hand star; single file promenade; promenade wrong way;
    left swing thru; cross run; couples run; couples trade; ends fold; couples hinge;
    split circulate; box circulate; half circulate; reverse circulate; cross-over circulate
    """
  expect not_meaning(call_names, none, said) == []
}

test "each name means its own dancers" {
  (who, said) = each<(Who?, Str)>(
    (:everybody, "everyone; all four couples; all; all eight; boys and girls; heads and sides"),
    (:heads, "heads; head two couples; couples one and three; first and third"),
    (:sides, "sides; side couples; two and four; second and fourth couples"),
    (:centers, "centres; insides; center four"),
    (:ends, "ends; outsides"),
    (:boys, "boys; gents; men"),
    (:girls, "girls; gals; ladies"),
    (none, "side gents; third old couple; couple number 2"),
  )
  expect not_meaning(dancer_names, who, said) == []
}

test "each fraction and each count of hands means its own number" {
  expect not_meaning(fractions, 1, "just a quarter; 1/4; ¼; , one quarter round") == []
  expect not_meaning(fractions, 2, "half way; 1/2; ½; , halfway around; , go half") == []
  expect not_meaning(fractions, 3, "three fourths; 3/4; ¾; , go three quarters round") == []
  expect not_meaning(hands, 1, "one hand") == []
  expect not_meaning(hands, 2, "two; 2 hands; , go two hands") == []
  expect not_meaning(hands, 3, "3; three quarters; , count ’em three hands") == []
  expect not_meaning(hands, 4, "four hands; , four hands") == []
  expect not_meaning(hands, none, "five; 6 hands; , count five hands") == []
}

const numbers: List<Text> = ["one", "two", "three", "four", "five", "six", "seven", "eight"]

fn misread_in_digits<T: Copy + Equal>(known: [Phrase<T>], all: [(Text, T)]) -> List<Text> {
  all.flat_map(((text, meaning)) => {
    said = text.split(' ').list().map(word => numbers.find(word).map(i => "{i + 1}") else word)
    not_meaning(known, meaning, said.join(" "))
  })
}

test "every phrase means the same with digits for its numbers" {
  expect misread_in_digits(call_names, sayings(call_names)) == []
  expect misread_in_digits(dancer_names, every_name) == []
  expect misread_in_digits(fractions, sayings(fractions)) == []
  expect misread_in_digits(hands, sayings(hands)) == []
}
