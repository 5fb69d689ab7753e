// Follows a name from where it's said to the call that it takes.
import ../dance/calls { Who }
import ./amounts { with_amount }
import ./names { Weight, names_others, opens_clause, weigh }
import ./order { Order, call_at, is_whole_trade }
import ./pattern { longest, phrase_at }
import ./talk {
  calls_for, follows_name, follows_trade, has_call, has_name, has_short_call, is_chatter,
}
import ./vocabulary
import ./words { Word, is_mark, is_stop }

// A name that hasn't had its call yet.
pub type Name {
  // This is none if the page can't follow the name.
  pub readonly who: Who?,
  weight: Weight = :full,
  // A name that begins a clause speaks to its dancers, so it waits through chatter.
  internal readonly is_addressed: Bool = false,
  // This is true until some chatter has come.
  is_just_said: Bool = true,
  // Whether it's a word for the boys that begins a sentence, with a mark after it, as in "Boys,".
  hails_boys: Bool = false,
}
  claim if @is_addressed { can_wait(@who) }

// Whether the line above ended with a name and its comma.
pub spec fn is_fresh(carried: Name?) -> Bool { carried is some(name) and name.is_just_said }

internal fn can_wait(who: Who?) -> Bool { who is not some(:boys | :girls | :ends) }

// Returns the name that begins at `start`, and where the next word is.
internal fn name_at(said: [Word], start: Size) -> (Name, Size)? {
  proved require start < said.size
  claim never panics
  claim if result is some((name, next)) {
    start < next <= said.size and has_name(said, name.who) and follows_name(said, next, false)
  }

  if longest(vocabulary.ladies_names, said[start..]) is some((who, size))
      and vocabulary.ladies_chain.measure(said[start + size..]) > 0 {
    return (Name { who }, start + size)
  }

  (who, size) = try phrase_at(vocabulary.dancer_names, vocabulary.opening_names, said, start)
  end = start + size
  weight = weigh(said, start, size)
  is_addressed = can_wait(who) and weight.can_address and opens_clause(said, start)
  hails_boys = who == :boys and is_mark(said[end - 1].text)

  // Its comma goes with the name, so "turn back" is straight after "Couples one and three,".
  has_comma = is_addressed and said.get(end)?.text == ","
  (Name { who, weight, is_addressed, hails_boys }, if has_comma { end + 1 } else { end })
}

// An order comes with the position of the next word. A name is `waiting` if the line ends first.
internal type Heard = order(Order?, Size) | waiting(Name) | nothing

// Reads the call that this name takes, if it's waiting at `start`.
internal fn Name.listen(self, said: [Word], start: Size) -> Heard {
  proved require start <= said.size
  claim never panics
  claim if result is :order(some(order), _) { order.who == @who }
  claim if result is :waiting(name) { name.who == @who and can_wait(@who) }
  claim every is_named: Bool {
    if result is :order(order, _) and (not @is_just_said or follows_name(said, start, is_named)) {
      (has_call(said) or has_short_call(said, is_named))
        and if order is some(known) { calls_for(said, is_named, known.call, known.quarters) }
    }
  }

  claim every is_named: Bool {
    if result is :order(order, next)
        and is_whole_trade(order)
        and (not @is_just_said or follows_name(said, start, is_named)) {
      follows_trade(said, next, is_named)
    }
  }

  due = @due_at(said, start)
  if due == said.size and can_wait(@who) {
    return :waiting(Name { ..self, is_just_said: start == said.size })
  }

  (order, next) = @short_call_at(said, start) else call_at(said, due) else return :nothing

  // "Boys, promenade that pretty little maid" is for all eight.
  if @hails_boys and order?.call == :promenade { return :nothing }
  if @who is some(who) and order is some(unnamed) { return :order(Order { ..unnamed, who }, next) }
  :order(none, next)
}

// Returns where this name's call has to begin, if the name is waiting at `start`.
internal fn Name.due_at(self, said: [Word], start: Size) -> Size {
  proved require start <= said.size

  if @short_call_at(said, start) is not none { return start }
  if @is_addressed {
    // The mark in "Heads! Pass thru" doesn't end the sentence.
    has_mark = @is_just_said and start < said.size and is_stop(said[start].text)
    return skip_chatter(said, if has_mark { start + 1 } else { start })
  }

  skip_links(said, start)
}

// Reads a call that's only one straight after a name.
internal fn Name.short_call_at(self, said: [Word], start: Size) -> (Order?, Size)? {
  proved require start <= said.size
  claim never panics
  claim if result is some((_, next)) { @is_just_said and start < next <= said.size }
  claim every is_named: Bool {
    if result is some((order, next)) and follows_name(said, start, is_named) {
      has_short_call(said, is_named)
        and (not is_whole_trade(order) or follows_trade(said, next, is_named))
        and if order is some(known) { calls_for(said, is_named, known.call, known.quarters) }
    }
  }

  (known, size) = try longest(vocabulary.short_calls, said[start..])
  if not (@is_just_said and @weight.takes_short_calls) or call_at(said, start) is not none {
    return none
  }

  with_amount(Order { call: try known?.call }, said, start + size)
}

internal fn skip_links(said: [Word], start: Size) -> Size {
  claim min(start, said.size) <= result <= said.size
  claim every at in start..result { is_link(said, at) }
  claim result == said.size or not is_link(said, result)

  for at in start..said.size {
    if not is_link(said, at) { return at }
  }

  said.size
}

// The "do" in "Boys do a U-turn back" is a link, but not the one in "Boys do-si-do".
fn is_link(said: [Word], at: Size) -> Bool {
  vocabulary.links.has(said[at].text) and call_at(said, at) is none
}

// Dancers who are spoken to, as in "Heads, hurry up and pass thru", wait for their call until the
// sentence ends or someone else is named.
internal fn skip_chatter(said: [Word], start: Size) -> Size {
  claim if is_chatter(said) and (every word in said { not is_stop(word.text) }) {
    result == said.size
  }

  claim min(start, said.size) <= result <= said.size
  claim every at in start..result { not ends_wait(said, at) }
  claim result == said.size or ends_wait(said, result)

  for at in start..said.size {
    if ends_wait(said, at) { return at }
  }

  said.size
}

fn ends_wait(said: [Word], at: Size) -> Bool {
  proved require at < said.size
  claim never panics

  is_stop(said[at].text) or call_at(said, at) is not none or names_others(said, at)
}
