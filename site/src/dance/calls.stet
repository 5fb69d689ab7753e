// A call is danced with whoever is `across`, or `in_place`, or `around` the set, or `along_lines`.
// Any of those can be given to just some of the dancers, unlike one that takes the `whole_set`.
pub type Reach = across | in_place | around | along_lines | whole_set

// `beats` is the usual timing for the whole call. See `beats_for` in perform.stet for what changes
// it.
pub table Call         | title: Str             | reach: Reach | beats: Int {
  circle_left          | "circle left"          | :around      | 16
  circle_right         | "circle right"         | :around      | 16
  forward_and_back     | "forward and back"     | :in_place    | 8
  dosado               | "dosado"               | :across      | 6
  pass_thru            | "pass thru"            | :across      | 2
  partner_trade        | "partner trade"        | :in_place    | 4
  u_turn_back          | "U-turn back"          | :in_place    | 2
  california_twirl     | "California twirl"     | :in_place    | 4
  rollaway             | "rollaway"             | :in_place    | 4
  star_thru            | "star thru"            | :across      | 4
  right_and_left_thru  | "right and left thru"  | :across      | 6
  ladies_chain         | "ladies chain"         | :across      | 6
  square_thru          | "square thru"          | :across      | 8
  lead_right           | "lead right"           | :across      | 4
  circle_to_a_line     | "circle to a line"     | :whole_set   | 8
  bend_the_line        | "bend the line"        | :whole_set   | 4
  dive_thru            | "dive thru"            | :whole_set   | 6
  trade_by             | "trade by"             | :whole_set   | 4
  four_ladies_chain    | "four ladies chain"    | :whole_set   | 8
  dosado_partner       | "dosado your partner"  | :whole_set   | 6
  dosado_corner        | "dosado your corner"   | :whole_set   | 6
  swing_partner        | "swing your partner"   | :around      | 8
  swing_corner         | "swing your corner"    | :whole_set   | 8
  allemande_left       | "allemande left"       | :whole_set   | 8
  right_and_left_grand | "right and left grand" | :whole_set   | 10
  promenade            | "promenade"            | :around      | 16
  step_to_a_wave       | "step to a wave"       | :whole_set   | 2
  dosado_to_a_wave     | "dosado to a wave"     | :whole_set   | 6
  pass_the_ocean       | "pass the ocean"       | :whole_set   | 4
  swing_thru           | "swing thru"           | :whole_set   | 6
  veer_left            | "veer left"            | :whole_set   | 2
  veer_right           | "veer right"           | :whole_set   | 2
  run                  | "run"                  | :along_lines | 4
  trade                | "trade"                | :along_lines | 4
  circulate            | "circulate"            | :along_lines | 4
  couples_circulate    | "couples circulate"    | :whole_set   | 4
  wheel_and_deal       | "wheel and deal"       | :whole_set   | 4
  ferris_wheel         | "ferris wheel"         | :whole_set   | 6
}

pub fn Call.is_circle(self) -> Bool { self is :circle_left | :circle_right }

pub fn Call.makes_wave(self) -> Bool {
  self is :step_to_a_wave | :dosado_to_a_wave | :pass_the_ocean | :swing_thru
}

// These are everyday words, so they're calls only after a name.
pub fn Call.needs_name(self) -> Bool { self is :run | :trade }

pub type Who = everybody | heads | sides | centers | ends | boys | girls

// How much of a call to dance. For a square thru, each hand is a quarter.
pub type Quarters = Int where 1 <= it <= 4

// A call, with the dancers that it's for. In a rollaway `across_corners`, each girl changes places
// with the boy on her left, and not with her partner. Only the girls are named for that, but all
// eight dance it.
pub data Step {
  who: Who = :everybody,
  call: Call,
  quarters: Quarters = 4,
  across_corners: Bool = false,
} where not across_corners or (who == :everybody and call == :rollaway)

// Whether the page knows how to dance this much of the call.
pub table can_shorten(call: Call, quarters: Quarters) -> Bool {
  _          | 4                                    => true
  :promenade | 2                                    => true
  :square_thru or :circle_left or :circle_right | _ => true
  _          | _                                    => false
}
