// The words for the dancers, and those that come between a name and its call.
part of vocabulary

const boys = "boys|gents|gentlemen|men"
const girls = "girls|gals|ladies"
const center = "center|centre|inside"
const centers = "centers|centres|insides"
const ends = "ends|outsides"

const head_words: List<Text> = ["heads", "head two? couples"]
const side_words: List<Text> = ["sides", "side two? couples"]
const center_words: List<Text> = [centers, "{center} four", "{center} two? couples"]
const end_words: List<Text> = [ends, "end|outside two? couples"]

const head_numbers = couples_numbered("one|first|1st", "three|third|3rd")

const side_numbers = couples_numbered("two|second|2nd", "four|fourth|4th")

fn couples_numbered(one: Str, other: Str) -> List<Text> {
  [(one, other), (other, one)].map(
    ((first, second)) => "couple|couples? number? #? {first} and #? {second} couples?"
  )
}

const odd_couple = "one|first|1st|three|third|3rd"

const even_couple = "two|second|2nd|four|fourth|4th"

// A phrase that means none is a name that this page can't follow.
// Inside a sentence, "boys," is just someone being spoken to, as in "Come on boys, promenade".
pub const dancer_names: List<Phrase<Who?>> = phrases<Who?>([
  ("everybody|everyone ,?", :everybody),
  ("all four couples ,?", :everybody),
  ("all eight?", :everybody),
  ("{boys} and|n the? {girls}", :everybody),
  ("{girls} and|n the? {boys}", :everybody),
  ("head and|n the? side couples ,?", :everybody),
  ("side and|n the? head couples ,?", :everybody),
  ("inside and|n the? outside couples ,?", :everybody),
  ("outside and|n the? inside couples ,?", :everybody),
  (boys, :boys),
  (girls, :girls),
  ("head|side|{center}|end|outside two? couple|{boys}|{girls}", none),
  ("head|side lady|gent|girl|boy ,?", none),
  ("#? first|second|third|fourth|1st|2nd|3rd|4th old? couple ,?", none),
  ("couple number? #? one|two|three|four ,?", none),
  ("other two couples ,?", none),
  ("#? first|1st|third|3rd and #? second|2nd|fourth|4th ,?", none),
  ("#? second|2nd|fourth|4th and #? first|1st|third|3rd ,?", none),
])
  + neighbors("#? {odd_couple} and #? {even_couple}")
  + neighbors("#? {even_couple} and #? {odd_couple}")
  + naming(:heads, followed_by(head_words, ",?") + head_numbers)
  + naming(:sides, followed_by(side_words, ",?") + side_numbers)
  + naming(:centers, followed_by(center_words, ",?"))
  + naming(:ends, end_words)
  + both_halves(head_words + head_numbers, side_words + side_numbers)
  + both_halves(side_words + side_numbers, head_words + head_numbers)
  + both_halves(center_words, end_words)
  + both_halves(end_words, center_words)

// Bare numbers are only counting in "one and two, three and four", and in "that one and four ladies
// chain" the "four" is the ladies'.
fn neighbors(numbers: Str) -> List<Phrase<Who?>> {
  phrases<Who?>([
    ("couple|couples number? {numbers} couples? ,?", none),
    ("{numbers} couples ,?", none),
    ("{numbers} unless {pause}|.|!|and|one|two|three|four|ladies|girls", none),
  ])
}

fn both_halves(firsts: [Text], seconds: [Text]) -> List<Phrase<Who?>> {
  naming(:everybody, seconds.flat_map(second => followed_by(firsts, "and|n the? {second} ,?")))
}

// These are names only at the start of a line or a sentence.
pub const opening_names: List<Phrase<Who?>> = phrases<Who?>([
  ("{boys} {hail}", :boys),
  ("{girls} {hail}", :girls),
  ("{boys} {hail} and|n the? {girls}", :everybody),
  ("{girls} {hail} and|n the? {boys}", :everybody),
])
  + naming(:ends, followed_by(end_words, hail))
  + both_halves(followed_by(end_words, hail), center_words)

// No name has more words than two like "couples number # one and # three couples", with "and the"
// between them and a comma after.
pub const max_name_size = 19

// These are names only before "ladies chain", and not in "side by side promenade".
pub const ladies_names: List<Phrase<Who>> =
  phrases<Who>([("head", :heads), ("side", :sides), (center, :centers), ("end|outside", :ends)])

pub const ladies_chain = Pattern("two? ladies|girls chain")

// A name straight after this is company, as in "Dosado with the sides", and so is filler.
pub const with_the = Pattern("with|meet|face the")

// These are filler, though they have a name inside.
pub const idioms: List<Phrase<()>> = phrases<()>([
  ("your|their|our|my heads|sides|ends", ()),
  ("heads or tails", ()),
  ("heads up {pause}|.|!", ()),
])

// After one of these, a name is taken to be addressing the dancers.
pub const lead_ins: List<Text> = [
  ",", ".", "!", ":", "—", "(", ")", "#", "*", "and", "now", "then", "well", "so",
]

// At the start of a clause, this is "everybody join hands".
pub const all_join_hands = Pattern("all join hands")

// These may come between any name and its call, as in "Boys do a U-turn back".
pub const links: List<Text> = ["now", "you", "all", "go", "will", "gonna", "just", "do", "a", "an"]
