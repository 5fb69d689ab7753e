// The words for the dancers, and those that come between a name and its call.
part of vocabulary

const any_mark = (pauses + stops).join("|")
const boys = "boys|gents|gentlemen|men"
const girls = "girls|gals|ladies"
const center = "center|centre|inside"
const centers = "centers|centres|insides"
const ends = "ends|outsides"

const head_words: List<Text> = ["heads", "head two? couples"]
const side_words: List<Text> = ["sides", "side two? couples"]
const center_words: List<Text> = [centers, "{center} four", "{center} two? couples"]
const end_words: List<Text> = [ends, "end|outside two? couples"]

table Couple | number: Str | ordinal: Str {
  first      | "one"       | "first|1st"
  second     | "two"       | "second|2nd"
  third      | "three"     | "third|3rd"
  fourth     | "four"      | "fourth|4th"
}

const odd_couples: List<Couple> = [:first, :third]
const even_couples: List<Couple> = [:second, :fourth]

// Each of these is one word, for any one of the couples.
fn number(couples: [Couple]) -> Text { couples.map(it => Text(it.number)).join("|") }
fn ordinal(couples: [Couple]) -> Text { couples.map(it => Text(it.ordinal)).join("|") }
fn number_or_ordinal(couples: [Couple]) -> Text { "{number(couples)}|{ordinal(couples)}" }

const head_numbers = in_either_order(:first, :third)
const side_numbers = in_either_order(:second, :fourth)

fn in_either_order(one: Couple, other: Couple) -> List<Text> {
  (first, second) = (number_or_ordinal([one]), number_or_ordinal([other]))
  pairs = ["{first} and #? {second}", "{second} and #? {first}"]
  pairs.map(pair => "couple|couples? number? #? {pair} couples?")
}

// A phrase that means none is a name that this page can't follow.
// Inside a sentence, "boys," is just someone being spoken to, as in "Come on boys, promenade".
pub const dancer_names: List<Phrase<Who?>> = phrases<Who?>([
  ("everybody|everyone ,?", :everybody),
  ("all four couples ,?", :everybody),
  ("all eight?", :everybody),
  ("{boys} and|n the? {girls}", :everybody),
  ("{girls} and|n the? {boys}", :everybody),
  ("head and|n the? side couples ,?", :everybody),
  ("side and|n the? head couples ,?", :everybody),
  ("inside and|n the? outside couples ,?", :everybody),
  ("outside and|n the? inside couples ,?", :everybody),
  (boys, :boys),
  (girls, :girls),
  ("head|side|{center}|end|outside two? couple|{boys}|{girls}", none),
  ("head|side lady|gent|girl|boy ,?", none),
  ("#? {ordinal(Couple.all)} old? couple ,?", none),
  ("couple number? #? {number(Couple.all)} ,?", none),
  ("other two couples ,?", none),
])
  + neighbors(odd_couples, even_couples)
  + neighbors(even_couples, odd_couples)
  + all_meaning<Who?>(:heads, followed_by(head_words, ",?") + head_numbers)
  + all_meaning<Who?>(:sides, followed_by(side_words, ",?") + side_numbers)
  + all_meaning<Who?>(:centers, followed_by(center_words, ",?"))
  + all_meaning<Who?>(:ends, end_words)
  + both_halves(head_words + head_numbers, side_words + side_numbers)
  + both_halves(side_words + side_numbers, head_words + head_numbers)
  + both_halves(center_words, end_words)
  + both_halves(end_words, center_words)

// Names a head couple and a side couple together, which the page can't follow. Bare numbers are
// only counting in "one and two, three and four", and in "that one and four ladies chain" the
// "four" is the ladies'.
fn neighbors(ones: [Couple], others: [Couple]) -> List<Phrase<Who?>> {
  numbers = "#? {number_or_ordinal(ones)} and #? {number_or_ordinal(others)}"
  all_meaning<Who?>(none, [
    "#? {ordinal(ones)} and #? {ordinal(others)} ,?",
    "couple|couples number? {numbers} couples? ,?",
    "{numbers} couples ,?",
    "{numbers} unless {any_mark}|and|{number(Couple.all)}|ladies|girls",
  ])
}

fn both_halves(firsts: [Text], seconds: [Text]) -> List<Phrase<Who?>> {
  all_meaning<Who?>(
    :everybody,
    seconds.flat_map(second => followed_by(firsts, "and|n the? {second} ,?")),
  )
}

// These are names only at the start of a line or a sentence.
pub const opening_names: List<Phrase<Who?>> = phrases<Who?>([
  ("{boys} {hail}", :boys),
  ("{girls} {hail}", :girls),
  ("{boys} {hail} and|n the? {girls}", :everybody),
  ("{girls} {hail} and|n the? {boys}", :everybody),
])
  + all_meaning<Who?>(:ends, followed_by(end_words, hail))
  + both_halves(followed_by(end_words, hail), center_words)

// No name has more words than two like "couples number # one and # three couples", with "and the"
// between them and a comma after.
pub const max_name_size = 19

// These are names only before "ladies chain", and not in "side by side promenade".
pub const ladies_names: List<Phrase<Who>> =
  phrases<Who>([("head", :heads), ("side", :sides), (center, :centers), ("end|outside", :ends)])

pub const ladies_chain = Pattern("two? ladies|girls chain")

// A name straight after this is company, as in "Dosado with the sides", and so is filler.
pub const with_the = Pattern("with|meet|face the")

// These are filler, though they have a name inside.
pub const idioms: List<Phrase<()>> = phrases<()>([
  ("your|their|our|my heads|sides|ends", ()),
  ("heads or tails", ()),
  ("heads up {any_mark}", ()),
])

// After one of these, a name is taken to be addressing the dancers.
pub const lead_ins: List<Text> = pauses + stops + ["and", "now", "then", "well", "so"]

// At the start of a clause, this is "everybody join hands".
pub const all_join_hands = Pattern("all join hands")

// These may come between any name and its call, as in "Boys do a U-turn back".
pub const links: List<Text> = ["now", "you", "all", "go", "will", "gonna", "just", "do", "a", "an"]
