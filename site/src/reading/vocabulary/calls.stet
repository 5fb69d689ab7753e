// The words for calls.
part of vocabulary

const allemande = "allemande|alamand|alaman|allemand"
const to_the_middle = "up|in? to|into the middle|center|centre"

// What a call's words say. A circle may be said to be `of_four`, and "dosado your corner to a wave"
// `begins_with` a dosado with the corner.
pub data Sense { call: Call, of_four: Bool = false, begins_with: Call? = none }

// A phrase that means none is a real call that this page can't follow. Reading one as filler, or as
// the shorter call inside it, would make every later formation wrong without anyone knowing.
pub const call_names: List<Phrase<Sense?>> = simple_calls
  + circles_of_four
  + dosados("dosado|dosido")
  + dosados("do|dos si|sa|a do|dos")
  + to_a_wave("step to|into", Sense { call: :step_to_a_wave })
  + to_a_wave("make", Sense { call: :step_to_a_wave })
  + unknown_calls

// Makes phrases that say no more than which call it is.
fn call_phrases(rows: [(Str, Call?)]) -> List<Phrase<Sense?>> {
  phrases<Sense?>(rows.map(((text, known)) => (text, known.map(call => Sense { call }))))
}

const simple_calls = call_phrases([
  ("circle up? eight? to? the? left", :circle_left),
  ("circle up? eight? to? the? right", :circle_right),
  ("forward up? eight? and|n you? come|fall|go? on|right? back", :forward_and_back),
  ("up|go|in to the middle|center and|n you? come|fall? on|right? back", :forward_and_back),
  ("pass right? on? thru|through", :pass_thru),
  ("partner|partners trade", :partner_trade),
  ("u turn back", :u_turn_back),
  ("california twirl", :california_twirl),
  ("rollaway", :rollaway),
  ("rollaway ,|—? with|to? a? {half} sashay", :rollaway),
  ("roll|whirl away ,|—? with|to? a? {half} sashay", :rollaway),
  ("{half} sashay", :rollaway),
  ("star thru|through", :star_thru),
  ("right and|n? left thru|through", :right_and_left_thru),
  ("two? ladies|girls chain", :ladies_chain),
  ("four ladies|girls chain", :four_ladies_chain),
  ("square thru|through", :square_thru),
  ("lead on? out? to? the? right", :lead_right),
  ("circle up? four|left? to a line", :circle_to_a_line),
  ("circle up? four|left? and make a line", :circle_to_a_line),
  ("bend the|that|your|those line|lines", :bend_the_line),
  ("dive thru|through", :dive_thru),
  ("trade by", :trade_by),
  ("swing your|that partner|partners|own|honey|girl|gal|lady|sweetheart", :swing_partner),
  ("swing partner|partners unless trade", :swing_partner),
  ("swing your|the|that? corner|corners", :swing_corner),
  ("{allemande} left", :allemande_left),
  ("left allemande", :allemande_left),
  ("right and|n? left grand", :right_and_left_grand),
  ("grand old? right and|n left", :right_and_left_grand),
  ("weave the|that ring", :right_and_left_grand),
  ("promenade home?", :promenade),
  ("promenade outside", :promenade),
  ("promenade round|around? the outside ring?", :promenade),
  ("promenade round|around|outside? the|that ring|set", :promenade),
  ("promenade round|around? the? outside of the|that ring|set", :promenade),
  ("pass the ocean", :pass_the_ocean),
  ("swing thru|through", :swing_thru),
  ("veer to? the? left", :veer_left),
  ("veer to? the? right", :veer_right),
  ("circulate", :circulate),
  ("couples circulate", :couples_circulate),
  ("wheel and|n deal", :wheel_and_deal),
  ("ferris wheel", :ferris_wheel),
])

const circles_of_four = phrases<Sense?>([
  ("circle up? four to? the? left", Sense { call: :circle_left, of_four: true }),
  ("circle up? four to? the? right", Sense { call: :circle_right, of_four: true }),
])

// Returns every call that begins with one spelling of the word.
fn dosados(dosado: Str) -> List<Phrase<Sense?>> {
  with_corner = "{dosado} with? your|the|that? corner|corners"
  call_phrases([
    (dosado, :dosado),
    (with_corner, :dosado_corner),
    ("{dosado} with? your|that partner|partners|own", :dosado_partner),
    ("{dosado} with? partner|partners unless trade", :dosado_partner),
  ])
    + dosado_to_a_wave(dosado, none)
    + dosado_to_a_wave(with_corner, :dosado_corner)
    + dosado_to_a_wave("{dosado} with? your|the|that? partner|partners|own", :dosado_partner)
}

fn dosado_to_a_wave(dosado: Str, begins_with: Call?) -> List<Phrase<Sense?>> {
  sense = Sense { call: :dosado_to_a_wave, begins_with }
  to_a_wave("{dosado} to|into", sense)
    + to_a_wave("{dosado} all the way around|round to|into", sense)
}

// These calls join right hands, so the page can't follow one that asks for left.
fn to_a_wave(opening: Str, sense: Sense) -> List<Phrase<Sense?>> {
  phrases<Sense?>([
    ("{opening} a|an ocean? wave", sense),
    ("{opening} a|an right hand ocean? wave", sense),
    ("{opening} a|an left hand ocean? wave", none),
  ])
}

const unknown_calls = all_meaning<Sense?>(none, [
  "two|four? ladies|girls chain to the right unless and|n? left thru|through|grand",
  "two|four? ladies|girls chain to the left",
  "double pass thru|through",
  "left|{half}|split square thru|through",
  "slide|turn thru|through",
  "left hand? swing thru|through",
  "eight chain thru|through|two|three|four",
  "pass to the center",
  "wheel around",
  "flutter wheel",
  "reverse? flutterwheel|cloverleaf|recycle",
  "split|box|reverse|crossover|{half} circulate",
  "cross over circulate",
  "box the gnat",
  "grand square",
  "spin the top",
  "tag the line",
  "scoot back",
  "cast off",
  "do paso",
  "chain down the line",
  "touch|sweep a|one? quarter|1/4|¼",
  "lead on? out? to? the? left",
  "left|right hand star",
  "single|wrong file|way promenade",
  "promenade single|wrong file|way",
  "boys|girls|gents|ladies|centers|ends|heads|sides|couples fold|hinge",
  "couples run unless {to_the_middle}",
  "couples trade unless by",
  "cross run",
  "separate unless ways",
  "split two",
  "split that couple",
  "split the outside|outsides",
  "round|around {to_a_line}",
  "cross trail",
  "{allemande} right",
  "zoom",
  "chain em|them? back",
  "right and|n left back",
  "heads|sides do? the same",
  "circle up? four unless ladies|girls chain",
  "circle {half}|halfway unless sashay",
])

// These are calls only at the start of a line or a sentence.
pub const opening_calls: List<Phrase<Sense?>> = call_phrases([
  ("ladies|girls {hail} chain", :ladies_chain),
  ("ladies|girls {hail} chain to the right unless and|n? left thru|through|grand", none),
  ("ladies|girls {hail} chain to the left", none),
  ("boys|girls|gents|ladies|ends {hail} fold|hinge", none),
  ("end|outside two? couples {hail} run unless {to_the_middle}", none),
  ("end|outside two? couples {hail} fold|hinge|trade unless by", none),
])

// These are calls only straight after a name, and not in "don't turn back".
pub const short_calls: List<Phrase<Sense?>> = call_phrases([
  ("roll away", :rollaway),
  ("turn back", :u_turn_back),
  ("run unless {to_the_middle}", :run),
  ("trade", :trade),
])

// This is a call only straight after a named trade, and is for the same dancers.
pub const trade_sequels: List<Phrase<Sense?>> =
  call_phrases([("and|n then? run unless {to_the_middle}", :run)])

// A trade is only ever a short call, so any that's read had a name straight before it.
pub proof fn trade_needs_a_name() {
  claim every phrase in call_names { phrase.meaning?.call != :trade }
  claim every phrase in opening_calls { phrase.meaning?.call != :trade }
}
