// Every word that means something to the dancers. Any other word is filler.
// A digit is spelled out before it gets here, so "four" also stands for "4".
import ../dance/calls { Call, Quarters, Who }
import ./pattern { Pattern, Phrase, phrases }

const pause = ",|:|—|(|)|#|*"
const half = "half|1/2|½"
const fourths = "quarter|quarters|fourths"
const allemande = "allemande|alamand|alaman|allemand"
const to_a_line = "one|two to a line"
const to_the_middle = "up|in? to|into the middle|center|centre"
const mate = "with? your|the|that? corner|corners|partner|partners|own"

// A phrase that means none is a real call that this page can't follow. Reading one as filler, or as
// the shorter call inside it, would make every later formation wrong without anyone knowing.
pub const call_names: List<Phrase<Call?>> = phrases<Call?>([
  ("circle up? eight|four? to? the? left", :circle_left),
  ("circle up? eight|four? to? the? right", :circle_right),
  ("forward up? eight? and|n you? come|fall|go? on|right? back", :forward_and_back),
  ("up|go|in to the middle|center and|n you? come|fall? on|right? back", :forward_and_back),
  ("dosado|dosido", :dosado),
  ("do|dos si|sa|a do|dos", :dosado),
  ("dosado|dosido with? your|the|that? corner|corners", :dosado_corner),
  ("do|dos si|sa|a do|dos with? your|the|that? corner|corners", :dosado_corner),
  ("dosado|dosido with? your|that partner|partners|own", :dosado_partner),
  ("do|dos si|sa|a do|dos with? your|that partner|partners|own", :dosado_partner),
  ("dosado|dosido with? partner|partners unless trade", :dosado_partner),
  ("do|dos si|sa|a do|dos with? partner|partners unless trade", :dosado_partner),
  ("pass right? on? thru|through", :pass_thru),
  ("partner|partners trade", :partner_trade),
  ("u turn back", :u_turn_back),
  ("california twirl", :california_twirl),
  ("rollaway", :rollaway),
  ("rollaway ,|—? with|to? a? {half} sashay", :rollaway),
  ("roll|whirl away ,|—? with|to? a? {half} sashay", :rollaway),
  ("{half} sashay", :rollaway),
  ("star thru|through", :star_thru),
  ("right and|n? left thru|through", :right_and_left_thru),
  ("two? ladies|girls chain", :ladies_chain),
  ("four ladies|girls chain", :four_ladies_chain),
  ("square thru|through", :square_thru),
  ("lead on? out? to? the? right", :lead_right),
  ("circle up? four|left? to a line", :circle_to_a_line),
  ("circle up? four|left? and make a line", :circle_to_a_line),
  ("bend the|that|your|those line|lines", :bend_the_line),
  ("dive thru|through", :dive_thru),
  ("trade by", :trade_by),
  ("swing your|that partner|partners|own|honey|girl|gal|lady|sweetheart", :swing_partner),
  ("swing partner|partners unless trade", :swing_partner),
  ("swing your|the|that? corner|corners", :swing_corner),
  ("{allemande} left", :allemande_left),
  ("left allemande", :allemande_left),
  ("right and|n? left grand", :right_and_left_grand),
  ("grand old? right and|n left", :right_and_left_grand),
  ("weave the|that ring", :right_and_left_grand),
  ("promenade home?", :promenade),
  ("promenade outside", :promenade),
  ("promenade round|around? the outside ring?", :promenade),
  ("promenade round|around|outside? the|that ring|set", :promenade),
  ("promenade round|around? the? outside of the|that ring|set", :promenade),
  ("pass the ocean", :pass_the_ocean),
  ("swing thru|through", :swing_thru),
  ("veer to? the? left", :veer_left),
  ("veer to? the? right", :veer_right),
  ("circulate", :circulate),
  ("couples circulate", :couples_circulate),
  ("wheel and|n deal", :wheel_and_deal),
  ("ferris wheel", :ferris_wheel),
  ("two|four? ladies|girls chain to the right unless and|n? left thru|through|grand", none),
  ("two|four? ladies|girls chain to the left", none),
  ("double pass thru|through", none),
  ("left|{half}|split square thru|through", none),
  ("slide|turn thru|through", none),
  ("left hand? swing thru|through", none),
  ("eight chain thru|through|two|three|four", none),
  ("pass to the center", none),
  ("wheel around", none),
  ("flutter wheel", none),
  ("reverse? flutterwheel|cloverleaf|recycle", none),
  ("split|box|reverse|crossover|{half} circulate", none),
  ("cross over circulate", none),
  ("box the gnat", none),
  ("grand square", none),
  ("spin the top", none),
  ("tag the line", none),
  ("scoot back", none),
  ("cast off", none),
  ("do paso", none),
  ("chain down the line", none),
  ("touch|sweep a|one? quarter|1/4|¼", none),
  ("lead on? out? to? the? left", none),
  ("left|right hand star", none),
  ("single|wrong file|way promenade", none),
  ("promenade single|wrong file|way", none),
  ("boys|girls|gents|ladies|centers|ends|heads|sides|couples fold|hinge", none),
  ("couples run unless {to_the_middle}", none),
  ("couples trade unless by", none),
  ("cross run", none),
  ("separate unless ways", none),
  ("split two", none),
  ("split that couple", none),
  ("split the outside|outsides", none),
  ("round|around {to_a_line}", none),
  ("cross trail", none),
  ("{allemande} right", none),
  ("zoom", none),
  ("chain em|them? back", none),
  ("right and|n left back", none),
  ("heads|sides do? the same", none),
  ("circle up? four unless ladies|girls chain", none),
  ("circle {half}|halfway unless sashay", none),
])
  + to_a_wave("step to|into", :step_to_a_wave)
  + to_a_wave("make", :step_to_a_wave)
  + dosado_to_a_wave("dosado|dosido")
  + dosado_to_a_wave("do|dos si|sa|a do|dos")
  + dosado_to_a_wave("dosado|dosido {mate}")
  + dosado_to_a_wave("do|dos si|sa|a do|dos {mate}")

fn dosado_to_a_wave(dosado: Str) -> List<Phrase<Call?>> {
  to_a_wave("{dosado} to|into", :dosado_to_a_wave)
    + to_a_wave("{dosado} all the way around|round to|into", :dosado_to_a_wave)
}

// These calls join right hands, so the page can't follow one that asks for left.
fn to_a_wave(opening: Str, call: Call) -> List<Phrase<Call?>> {
  phrases<Call?>([
    ("{opening} a|an ocean? wave", call),
    ("{opening} a|an right hand ocean? wave", call),
    ("{opening} a|an left hand ocean? wave", none),
  ])
}

// These are calls only straight after a name, and not in "don't turn back".
pub const short_calls: List<Phrase<Call?>> = phrases<Call?>([
  ("roll away", :rollaway),
  ("turn back", :u_turn_back),
  ("run unless {to_the_middle}", :run),
  ("trade", :trade),
])

// A trade is only ever a short call, so any that's read had a name straight before it.
pub proof fn trade_needs_a_name() {
  claim every phrase in call_names { phrase.meaning != :trade }
  claim every phrase in opening_calls { phrase.meaning != :trade }
}

// This is a call only straight after a named trade, and is for the same dancers.
pub const trade_sequels: List<Phrase<Call?>> =
  phrases<Call?>([("and|n then? run unless {to_the_middle}", :run)])

const boys = "boys|gents|gentlemen|men"
const girls = "girls|gals|ladies"
const center = "center|centre|inside"
const centers = "centers|centres|insides"
const ends = "ends|outsides"

const head_words: List<Text> = ["heads", "head two? couples"]
const side_words: List<Text> = ["sides", "side two? couples"]
const center_words: List<Text> = [centers, "{center} four", "{center} two? couples"]
const end_words: List<Text> = [ends, "end|outside two? couples"]

const head_numbers = couples_numbered("one|first|1st", "three|third|3rd")
const side_numbers = couples_numbered("two|second|2nd", "four|fourth|4th")

fn couples_numbered(one: Str, other: Str) -> List<Text> {
  [(one, other), (other, one)].map(
    ((first, second)) => "couple|couples? number? #? {first} and #? {second} couples?"
  )
}

const odd_couple = "one|first|1st|three|third|3rd"
const even_couple = "two|second|2nd|four|fourth|4th"

// As above, none is a name that this page can't follow.
// Inside a sentence, "boys," is just someone being spoken to, as in "Come on boys, promenade".
pub const dancer_names: List<Phrase<Who?>> = phrases<Who?>([
  ("everybody|everyone ,?", :everybody),
  ("all four couples ,?", :everybody),
  ("all eight?", :everybody),
  ("{boys} and|n the? {girls}", :everybody),
  ("{girls} and|n the? {boys}", :everybody),
  ("head and|n the? side couples ,?", :everybody),
  ("side and|n the? head couples ,?", :everybody),
  ("inside and|n the? outside couples ,?", :everybody),
  ("outside and|n the? inside couples ,?", :everybody),
  (boys, :boys),
  (girls, :girls),
  ("head|side|{center}|end|outside two? couple|{boys}|{girls}", none),
  ("head|side lady|gent|girl|boy ,?", none),
  ("#? first|second|third|fourth|1st|2nd|3rd|4th old? couple ,?", none),
  ("couple number? #? one|two|three|four ,?", none),
  ("other two couples ,?", none),
  ("#? first|1st|third|3rd and #? second|2nd|fourth|4th ,?", none),
  ("#? second|2nd|fourth|4th and #? first|1st|third|3rd ,?", none),
])
  + neighbors("#? {odd_couple} and #? {even_couple}")
  + neighbors("#? {even_couple} and #? {odd_couple}")
  + naming(:heads, followed_by(head_words, ",?") + head_numbers)
  + naming(:sides, followed_by(side_words, ",?") + side_numbers)
  + naming(:centers, followed_by(center_words, ",?"))
  + naming(:ends, end_words)
  + both_halves(head_words + head_numbers, side_words + side_numbers)
  + both_halves(side_words + side_numbers, head_words + head_numbers)
  + both_halves(center_words, end_words)
  + both_halves(end_words, center_words)

// Bare numbers are only counting in "one and two, three and four", and in "that one and four ladies
// chain" the "four" is the ladies'.
fn neighbors(numbers: Str) -> List<Phrase<Who?>> {
  phrases<Who?>([
    ("couple|couples number? {numbers} couples? ,?", none),
    ("{numbers} couples ,?", none),
    ("{numbers} unless {pause}|.|!|and|one|two|three|four|ladies|girls", none),
  ])
}

fn naming(who: Who?, names: [Text]) -> List<Phrase<Who?>> {
  names.map(name => Phrase { pattern: Pattern(name), meaning: who })
}

fn followed_by(names: [Text], words: Str) -> List<Text> { names.map(name => "{name} {words}") }

fn both_halves(firsts: [Text], seconds: [Text]) -> List<Phrase<Who?>> {
  naming(:everybody, seconds.flat_map(second => followed_by(firsts, "and|n the? {second} ,?")))
}

// When the boys, girls or ends begin a line or a sentence, one of these marks after them makes no
// difference. So there, each name or call that begins with them can be written with it too.
const hail = ",|:|—|!"

pub const opening_names: List<Phrase<Who?>> = phrases<Who?>([
  ("{boys} {hail}", :boys),
  ("{girls} {hail}", :girls),
  ("{boys} {hail} and|n the? {girls}", :everybody),
  ("{girls} {hail} and|n the? {boys}", :everybody),
])
  + naming(:ends, followed_by(end_words, hail))
  + both_halves(followed_by(end_words, hail), center_words)

pub const opening_calls: List<Phrase<Call?>> = phrases<Call?>([
  ("ladies|girls {hail} chain", :ladies_chain),
  ("ladies|girls {hail} chain to the right unless and|n? left thru|through|grand", none),
  ("ladies|girls {hail} chain to the left", none),
  ("boys|girls|gents|ladies|ends {hail} fold|hinge", none),
  ("end|outside two? couples {hail} run unless {to_the_middle}", none),
  ("end|outside two? couples {hail} fold|hinge|trade unless by", none),
])

// No name has more words than two like "couples number # one and # three couples", with "and the"
// between them and a comma after.
pub const max_name_size = 19

// A name straight after this is company, as in "Dosado with the sides", and so is filler.
pub const with_the = Pattern("with|meet|face the")

// These are names only before "ladies chain", and not in "side by side promenade".
pub const ladies_names: List<Phrase<Who>> =
  phrases<Who>([("head", :heads), ("side", :sides), (center, :centers), ("end|outside", :ends)])

pub const ladies_chain = Pattern("two? ladies|girls chain")

// A circle that begins like this is never one of all eight.
pub const circle_four = Pattern("circle up? four")

// A dosado to a wave that begins like this is with a corner or a partner.
pub const wave_dosados: List<Phrase<Call>> = phrases<Call>([
  ("dosado|dosido|do|dos si|sa|a? do|dos? with? your|the|that? corner|corners", :dosado_corner),
  (
    "dosado|dosido|do|dos si|sa|a? do|dos? with? your|the|that? partner|partners|own",
    :dosado_partner,
  ),
])

// These are filler, though they have a name inside.
pub const idioms: List<Phrase<()>> = phrases<()>([
  ("your|their|our|my heads|sides|ends", ()),
  ("heads or tails", ()),
  ("heads up {pause}|.|!", ()),
])

// After one of these, a name is taken to be addressing the dancers.
pub const lead_ins: List<Text> = [
  ",", ".", "!", ":", "—", "(", ")", "#", "*", "and", "now", "then", "well", "so",
]

// At the start of a clause, this is "everybody join hands".
pub const all_join_hands = Pattern("all join hands")

// These may come between any name and its call, as in "Boys do a U-turn back".
pub const links: List<Text> = ["now", "you", "all", "go", "will", "gonna", "just", "do", "a", "an"]

// These shorten the call that they follow. The "half" in "half sashay" or "half the night" doesn't.
pub const fractions: List<Phrase<Quarters>> = amount("a|one quarter unless mile", 1)
  + amount("one fourth", 1)
  + amount("1/4|¼", 1)
  + amount("one? half unless sashay|square|circulate|the|a|an|of|my|your|mile", 2)
  + amount("1/2|½ unless sashay|square|circulate", 2)
  + amount("{half} of? the? way", 2)
  + amount("halfway", 2)
  + amount("three {fourths} unless mile", 3)
  + amount("3/4|¾", 3)

// After a pause it takes more to be sure, since "Circle left, halfway to Tulsa" is only talk.
fn amount(said: Str, quarters: Quarters) -> List<Phrase<Quarters>> {
  (words, _) = said.cut_text(" unless ")
  phrases<Quarters>([
    ("go? round|around? just|about? {said}", quarters),
    ("{pause} go just|about? {said}", quarters),
    ("{pause} go? just|about? {words} round|around unless {to_a_line}", quarters),
  ])
}

// A half before this doesn't shorten a swing thru, but only tells the dancers how it goes.
pub const by_a_hand = Pattern("by the right|left")

// Only a square thru takes a count, or "promenade two by two" would stop halfway. With "round"
// after it, ", three quarters" is left to be read as a fraction.
pub const hands: List<Phrase<Quarters?>> = phrases<Quarters?>([
  ("one hand", 1),
  ("two hands?", 2),
  ("three hands|{fourths}?", 3),
  ("four hands?", 4),
  ("five|six hands?", none),
  ("seven|eight hands", none),
  ("{pause} go|count? em? two hands", 2),
  ("{pause} go|count? em? three hands", 3),
  ("{pause} go|count? em? four hands", 4),
  ("{pause} go|count? em? five|six|seven|eight hands", none),
  (",|— three {fourths} unless mile|round|around", 3),
  (",|— 3/4|¾ unless round|around", 3),
  (",|—? ( one hand? )", 1),
  (",|—? ( two hands? )", 2),
  (",|—? ( three hands|{fourths}? )", 3),
  (",|—? ( 3/4|¾ )", 3),
  (",|—? ( four hands? )", 4),
  (",|—? ( five|six|seven|eight hands? )", none),
])

// These ask for more than the whole of the call that they follow.
pub const repeats: List<Phrase<()>> =
  phrases<()>([("twice", ()), ("once and|n a {half} unless sashay", ())])
