// Reads how much of a call to dance: a fraction, a square thru's count, or more than the whole.
import ../dance/calls { Call, Quarters }
import ./order { Order, is_whole_trade }
import ./pattern { longest }
import ./talk { begins_with_amount }
import ./vocabulary
import ./words { Word }

// Reads how much of a call to dance from the words after it, and returns where those end.
internal fn with_amount(whole: Order, said: [Word], start: Size) -> (Order?, Size) {
  proved require start <= said.size
  claim never panics
  claim start <= result.1 <= said.size
  claim if result.0 is some(order) {
    order == Order { ..whole, quarters: order.quarters }
      and (order.quarters == 4 or begins_with_amount(said[start..], order.quarters))
  }

  claim if is_whole_trade(result.0) { result.1 == start }

  (quarters, size) = leading_amount(whole.call, said[start..])
  next = start + size

  // However long a swing goes on, it ends the same way.
  if whole.call is not (:swing_partner | :swing_corner)
      and longest(vocabulary.repeats, said[next..]) is some((_, more)) {
    return (none, next + more)
  }

  (quarters.map(it => Order { ..whole, quarters: it }), next)
}

// Returns the count or fraction that the words begin with, and its size.
internal fn leading_amount(call: Call, words: [Word]) -> (Quarters?, Size) {
  claim never panics
  claim result.1 <= words.size

  // In "square thru four ladies chain", the "four" is the ladies'.
  if longest(vocabulary.call_names, words) is not none { return (4, 0) }
  if call == :square_thru and longest(vocabulary.hands, words) is some(count) { return count }
  (quarters, size) = longest(vocabulary.fractions, words) else return (4, 0)
  tells_how =
    call == :swing_thru and quarters == 2 and vocabulary.by_a_hand.measure(words[size..]) > 0
  if tells_how { (4, 0) } else { (quarters, size) }
}
