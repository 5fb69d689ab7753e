// Whom a call is danced with: the dancer opposite, the one alongside, or the whole set.
pub type Reach = across | in_place | whole_set

// `beats` is the usual timing for the whole call. See `Step.beats` for what changes it.
pub table Call        | title: Str            | reach: Reach | beats: Int {
  forward_and_back    | "forward and back"    | :in_place    | 8
  dosado              | "dosado"              | :across      | 6
  pass_thru           | "pass thru"           | :across      | 2
  partner_trade       | "partner trade"       | :in_place    | 4
  u_turn_back         | "U-turn back"         | :in_place    | 2
  california_twirl    | "California twirl"    | :in_place    | 4
  rollaway            | "rollaway"            | :in_place    | 4
  star_thru           | "star thru"           | :across      | 4
  right_and_left_thru | "right and left thru" | :across      | 6
  ladies_chain        | "ladies chain"        | :across      | 6
  square_thru         | "square thru"         | :across      | 8
  lead_right          | "lead right"          | :across      | 4
  circle_to_a_line    | "circle to a line"    | :whole_set   | 8
  bend_the_line       | "bend the line"       | :whole_set   | 4
  dive_thru           | "dive thru"           | :whole_set   | 6
  trade_by            | "trade by"            | :whole_set   | 4
}

pub type Who = everybody | heads | sides | centers | ends | boys | girls

// How much of a call to dance. For a square thru, each hand is a quarter.
pub type Quarters = Int where 1 <= it <= 4

// A call, with the dancers that it's for.
pub data Step { who: Who = :everybody, call: Call, quarters: Quarters = 4 }

pub fn Step.beats(self) -> Int { @call.beats * @quarters / 4 }

// Whether the page knows how to dance this much of the call.
pub table can_shorten(call: Call, quarters: Quarters) -> Bool {
  _            | 4 => true
  :square_thru | _ => true
  _            | _ => false
}
