// The ways to say things that the vocabulary knows.
import ../dance/calls { Call, Who }
import ../reading/order { Order }
import ../reading/pattern { Phrase, longest, some_spellings, spellings }
import ../reading/vocabulary { call_names, dancer_names }
import ../reading/words { split }

// Returns every way to say any of the phrases, with its meaning.
pub fn sayings<T: Copy>(known: [Phrase<T>]) -> List<(Text, T)> {
  known.flat_map(phrase => spellings(phrase.pattern).map(text => (text, phrase.meaning)))
}

// Every way to say a call, with that call, or with none if the page can't follow it.
pub const every_call: List<(Text, Call?)> =
  sayings(call_names).map(((said, sense)) => (said, sense?.call))

pub const nameless_calls = Call.all.filter(call => call is not (:run | :trade))

// A name that has too many spellings has only some here. Bare numbers such as "one and two" are
// left to tests of their own, since what follows can make them no name at all.
pub const every_name: List<(Text, Who?)> = dancer_names
  .flat_map(name => some_spellings(name.pattern).map(text => (text, name.meaning)))
  .filter(((text, _)) => longest(dancer_names, split("{text} and")) is not none)

// Returns the order that one way of saying a call gives.
pub fn order_meant(said: Str, call: Call) -> Order {
  of_four = said.starts_with("circle") and said.contains("four") and not said.ends_with("line")
  Order { call, of_four, begins_with: if said.ends_with("wave") { dosado_in(said) } else { none } }
}

fn dosado_in(said: Str) -> Call? {
  if said.contains("corner") { return :dosado_corner }
  if said.contains("partner") or said.contains("own") { :dosado_partner } else { none }
}
