// The words for calls.
part of vocabulary

const allemande = "allemande|alamand|alaman|allemand"
const to_the_middle = "up|in? to|into the middle|center|centre"

const dosados: List<Text> = ["dosado|dosido", "do|dos si|sa|a do|dos"]
const with_corner = "with? your|the|that? corner|corners"
const with_partner = "with? your|the|that? partner|partners|own"
const with_either = "with? your|the|that? corner|corners|partner|partners|own"

// A phrase that means none is a real call that this page can't follow. Reading one as filler, or as
// the shorter call inside it, would make every later formation wrong without anyone knowing.
pub const call_names: List<Phrase<Call?>> = phrases<Call?>([
  ("circle up? eight|four? to? the? left", :circle_left),
  ("circle up? eight|four? to? the? right", :circle_right),
  ("forward up? eight? and|n you? come|fall|go? on|right? back", :forward_and_back),
  ("up|go|in to the middle|center and|n you? come|fall? on|right? back", :forward_and_back),
  ("pass right? on? thru|through", :pass_thru),
  ("partner|partners trade", :partner_trade),
  ("u turn back", :u_turn_back),
  ("california twirl", :california_twirl),
  ("rollaway", :rollaway),
  ("rollaway ,|—? with|to? a? {half} sashay", :rollaway),
  ("roll|whirl away ,|—? with|to? a? {half} sashay", :rollaway),
  ("{half} sashay", :rollaway),
  ("star thru|through", :star_thru),
  ("right and|n? left thru|through", :right_and_left_thru),
  ("two? ladies|girls chain", :ladies_chain),
  ("four ladies|girls chain", :four_ladies_chain),
  ("square thru|through", :square_thru),
  ("lead on? out? to? the? right", :lead_right),
  ("circle up? four|left? to a line", :circle_to_a_line),
  ("circle up? four|left? and make a line", :circle_to_a_line),
  ("bend the|that|your|those line|lines", :bend_the_line),
  ("dive thru|through", :dive_thru),
  ("trade by", :trade_by),
  ("swing your|that partner|partners|own|honey|girl|gal|lady|sweetheart", :swing_partner),
  ("swing partner|partners unless trade", :swing_partner),
  ("swing your|the|that? corner|corners", :swing_corner),
  ("{allemande} left", :allemande_left),
  ("left allemande", :allemande_left),
  ("right and|n? left grand", :right_and_left_grand),
  ("grand old? right and|n left", :right_and_left_grand),
  ("weave the|that ring", :right_and_left_grand),
  ("promenade home?", :promenade),
  ("promenade outside", :promenade),
  ("promenade round|around? the outside ring?", :promenade),
  ("promenade round|around|outside? the|that ring|set", :promenade),
  ("promenade round|around? the? outside of the|that ring|set", :promenade),
  ("pass the ocean", :pass_the_ocean),
  ("swing thru|through", :swing_thru),
  ("veer to? the? left", :veer_left),
  ("veer to? the? right", :veer_right),
  ("circulate", :circulate),
  ("couples circulate", :couples_circulate),
  ("wheel and|n deal", :wheel_and_deal),
  ("ferris wheel", :ferris_wheel),
  ("two|four? ladies|girls chain to the right unless and|n? left thru|through|grand", none),
  ("two|four? ladies|girls chain to the left", none),
  ("double pass thru|through", none),
  ("left|{half}|split square thru|through", none),
  ("slide|turn thru|through", none),
  ("left hand? swing thru|through", none),
  ("eight chain thru|through|two|three|four", none),
  ("pass to the center", none),
  ("wheel around", none),
  ("flutter wheel", none),
  ("reverse? flutterwheel|cloverleaf|recycle", none),
  ("split|box|reverse|crossover|{half} circulate", none),
  ("cross over circulate", none),
  ("box the gnat", none),
  ("grand square", none),
  ("spin the top", none),
  ("tag the line", none),
  ("scoot back", none),
  ("cast off", none),
  ("do paso", none),
  ("chain down the line", none),
  ("touch|sweep a|one? quarter|1/4|¼", none),
  ("lead on? out? to? the? left", none),
  ("left|right hand star", none),
  ("single|wrong file|way promenade", none),
  ("promenade single|wrong file|way", none),
  ("boys|girls|gents|ladies|centers|ends|heads|sides|couples fold|hinge", none),
  ("couples run unless {to_the_middle}", none),
  ("couples trade unless by", none),
  ("cross run", none),
  ("separate unless ways", none),
  ("split two", none),
  ("split that couple", none),
  ("split the outside|outsides", none),
  ("round|around {to_a_line}", none),
  ("cross trail", none),
  ("{allemande} right", none),
  ("zoom", none),
  ("chain em|them? back", none),
  ("right and|n left back", none),
  ("heads|sides do? the same", none),
  ("circle up? four unless ladies|girls chain", none),
  ("circle {half}|halfway unless sashay", none),
])
  + to_a_wave("step to|into", :step_to_a_wave)
  + to_a_wave("make", :step_to_a_wave)
  + dosados.flat_map(dosado => dosado_calls(dosado))

fn dosado_calls(dosado: Str) -> List<Phrase<Call?>> {
  phrases<Call?>([
    (dosado, :dosado),
    ("{dosado} {with_corner}", :dosado_corner),
    ("{dosado} with? your|that partner|partners|own", :dosado_partner),
    ("{dosado} with? partner|partners unless trade", :dosado_partner),
  ])
    + dosado_to_a_wave(dosado)
    + dosado_to_a_wave("{dosado} {with_either}")
}

fn dosado_to_a_wave(dosado: Str) -> List<Phrase<Call?>> {
  to_a_wave("{dosado} to|into", :dosado_to_a_wave)
    + to_a_wave("{dosado} all the way around|round to|into", :dosado_to_a_wave)
}

// These calls join right hands, so the page can't follow one that asks for left.
fn to_a_wave(opening: Str, call: Call) -> List<Phrase<Call?>> {
  phrases<Call?>([
    ("{opening} a|an ocean? wave", call),
    ("{opening} a|an right hand ocean? wave", call),
    ("{opening} a|an left hand ocean? wave", none),
  ])
}

// These are calls only at the start of a line or a sentence.
pub const opening_calls: List<Phrase<Call?>> = phrases<Call?>([
  ("ladies|girls {hail} chain", :ladies_chain),
  ("ladies|girls {hail} chain to the right unless and|n? left thru|through|grand", none),
  ("ladies|girls {hail} chain to the left", none),
  ("boys|girls|gents|ladies|ends {hail} fold|hinge", none),
  ("end|outside two? couples {hail} run unless {to_the_middle}", none),
  ("end|outside two? couples {hail} fold|hinge|trade unless by", none),
])

// These are calls only straight after a name, and not in "don't turn back".
pub const short_calls: List<Phrase<Call?>> = phrases<Call?>([
  ("roll away", :rollaway),
  ("turn back", :u_turn_back),
  ("run unless {to_the_middle}", :run),
  ("trade", :trade),
])

// This is a call only straight after a named trade, and is for the same dancers.
pub const trade_sequels: List<Phrase<Call?>> =
  phrases<Call?>([("and|n then? run unless {to_the_middle}", :run)])

// A trade is only ever a short call, so any that's read had a name straight before it.
pub proof fn trade_needs_a_name() {
  claim every phrase in call_names { phrase.meaning != :trade }
  claim every phrase in opening_calls { phrase.meaning != :trade }
}

// A circle that begins like this is never one of all eight.
pub const circle_four = Pattern("circle up? four")

// A dosado to a wave that begins like this is with a corner or a partner.
pub const wave_dosados: List<Phrase<Call>> = all_meaning<Call>(
  :dosado_corner,
  followed_by(dosados, with_corner),
) + all_meaning<Call>(:dosado_partner, followed_by(dosados, with_partner))
