// Reads the words of one call.
import ../dance/calls { Call, Quarters, Who }
import ./amounts { with_amount }
import ./pattern { longest, phrase_at }
import ./talk { begins_call, calls_for, follows_trade }
import ./vocabulary { Sense }
import ./words { Word }

// A call as it was said. `who` is none if nobody was named. A circle may be said to be `of_four`,
// and a dosado to a wave `begins_with` the dosado with a corner or a partner if it names one.
pub data Order {
  who: Who? = none,
  call: Call,
  quarters: Quarters = 4,
  of_four: Bool = false,
  begins_with: Call? = none,
}

// Reads a call that needs no name, with its amount. Returns its order, which is none if the page
// can't follow it, and where the next word is.
internal fn call_at(said: [Word], start: Size) -> (Order?, Size)? {
  proved require start <= said.size
  claim never panics
  claim (result is not none) == begins_call(said, start)
  claim if result is some((_, next)) { start < next <= said.size }
  claim if result is some((some(order), _)) {
    order.who is none
      and order.call != :trade
      and calls_for(said, false, order.call, order.quarters)
  }

  proof vocabulary.trade_needs_a_name()
  (known, size) = try phrase_at(vocabulary.call_names, vocabulary.opening_calls, said, start)
  Sense { call, of_four, begins_with } = known else return (none, start + size)
  with_amount(Order { call, of_four, begins_with }, said, start + size)
}

// Reads the run in "Boys trade and run", where the `first` call's words end at `start`.
internal fn sequel_at(first: Order?, said: [Word], start: Size) -> (Order?, Size)? {
  proved require start <= said.size
  claim never panics
  claim if result is some((_, next)) { is_whole_trade(first) and start < next <= said.size }
  claim if result is some((some(order), _)) { order.who == first?.who }
  claim every is_named: Bool {
    if result is some((some(order), _)) and follows_trade(said, start, is_named) {
      calls_for(said, is_named, order.call, order.quarters)
    }
  }

  if not is_whole_trade(first) { return none }
  (known, size) = try longest(vocabulary.trade_sequels, said[start..])
  with_amount(Order { who: first?.who, call: try known?.call }, said, start + size)
}

internal fn is_whole_trade(order: Order?) -> Bool { order?.call == :trade and order?.quarters == 4 }
