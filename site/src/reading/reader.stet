// Reads a line from start to end, and gives each call in it to whoever was named.
import ./cues { Cue, bytes_of_name }
import ./names { is_company }
import ./order { Order, call_at, is_whole_trade, sequel_at }
import ./pattern { has_any, longest }
import ./talk {
  begins_call, calls_for, follows_trade, has_call, has_name, has_short_call, is_chatter, is_filler,
}
import ./vocabulary { Sense }
import ./waiting { Heard, Name, can_wait, is_fresh, name_at }
import ./words { Word, is_stop, split }

part proofs/plain_words

// What one line says.
pub data Reading {
  cues: List<Cue>,
  // A line that ends in a comma can leave a name waiting for a call on the next line.
  waiting: Name?,
  // Where that name is, if it was said on this line.
  name_bytes: (Size, Size)?,
  // Whether the first cue is the call that a name from above was waiting for.
  answers_above: Bool,
}

// `carried` is the name that the line above left waiting.
pub fn read_line(line: Str, carried: Name? = none) -> Reading {
  claim if is_filler(line, is_fresh(carried)) { result.cues.is_empty() }
  claim every cue in result.cues {
    if cue.order is some(order) {
      calls_for(split(line), is_fresh(carried), order.call, order.quarters)
    }
  }

  read_words(split(line), carried)
}

fn read_words(said: [Word], carried: Name?) -> Reading {
  // Only a line with a call in it has a cue, and only an idiom can keep it from having one.
  claim if not has_call(said) and not has_short_call(said, is_fresh(carried)) {
    result.cues.is_empty()
  }

  claim if has_call(said) and not has_any(vocabulary.idioms, said) { not result.cues.is_empty() }

  // No call, fraction or name is made up.
  claim every cue in result.cues {
    if cue.order is some(order) {
      calls_for(said, is_fresh(carried), order.call, order.quarters)
    }
  }

  claim every cue in result.cues {
    if cue.order is some(order) and order.who is not none {
      has_name(said, order.who) or (carried is some(name) and name.who == order.who)
    }
  }

  // A name waits only after a comma. It was said on this line, or else carried and given no call.
  claim if result.waiting is not none { said.last()?.text == "," }
  claim if result.waiting is some(name) {
    has_name(said, name.who)
      or (carried is some(above) and above.who == name.who and result.cues.is_empty())
  }

  claim if result.waiting is some(name) { name.who is not some(:boys | :girls | :ends) }

  // Dancers who were spoken to go on waiting through a line of chatter that ends in a comma.
  claim if carried is some(above)
      and above.is_addressed
      and is_chatter(said)
      and not has_short_call(said, is_fresh(carried))
      and said.last()?.text == ","
      and (every word in said { not is_stop(word.text) }) {
    result.waiting is some(name) and name.who == above.who and name.is_addressed
  }

  // These two are for `plain_words_change_nothing`.
  claim result.orders() == gist(said, carried).orders
  claim if said.last()?.text == "," { result.waiting == gist(said, carried).waiting }

  var cues = List<Cue>(), waiting: Name? = none, at = 0
  if carried is some(name) {
    match name.listen(said, 0) {
      :order(order, next) => {
        cues.push(Cue.over(said, name.due_at(said, 0), next, order))
        at = add_sequel(edit cues, order, said, next)
      }
      :waiting(still) => waiting = still
      :nothing => {}
    }
  }

  answers_above = not cues.is_empty()
  var named_at: Size? = none
  spec first_waiting = waiting
  prove if is_chatter(said) { not has_short_call(said, false) }
  while at < said.size {
    invariant at <= said.size
    invariant if is_chatter(said) { waiting == first_waiting }
    invariant identical(
      Gist { orders: cues.map(cue => cue.order), waiting }.read_on(said, at),
      gist(said, carried),
    )
    invariant every cue in cues {
      if cue.order is some(order) {
        calls_for(said, is_fresh(carried), order.call, order.quarters)
      }
    }

    invariant if cues.is_empty() and not has_any(vocabulary.idioms, said) {
      every passed in 0..at { not begins_call(said, passed) }
    }

    if longest(vocabulary.idioms, said[at..]) is some((_, size)) {
      at += size
      continue
    }

    heard = heard_at(said, at)
    if heard is :order(order, next) {
      cues.push(Cue.over(said, at, next, order))
      waiting = none
      at = add_sequel(edit cues, order, said, next)
    } else {
      // The first name counts, and not the "sides" inside "heads and sides".
      if waiting is none and heard is :waiting(name) {
        waiting = name
        named_at = at
      }

      at += 1
    }
  }

  if said.last()?.text != "," { waiting = none }
  name_bytes = if waiting is not none and named_at is some(start) {
    bytes_of_name(said, start)
  } else {
    none
  }

  Reading { cues, waiting, name_bytes, answers_above }
}

// Adds the cue for any call that goes on from the `first`, and returns where the next word is.
fn add_sequel(edit cues: List<Cue>, first: Order?, said: [Word], start: Size) -> Size {
  proved require start <= said.size

  (order, next) = sequel_at(first, said, start) else return start
  cues.push(Cue.over(said, start, next, order))
  next
}

// Reads a name, a call and a fraction.
fn heard_at(said: [Word], start: Size) -> Heard {
  proved require start < said.size
  claim never panics
  claim if result is :order(_, next) {
    start < next <= said.size and (has_call(said) or has_short_call(said, false))
  }

  claim if result is :order(some(order), _) {
    calls_for(said, false, order.call, order.quarters)
      and (order.who is none or has_name(said, order.who))
  }

  claim every is_named: Bool {
    if result is :order(order, next) and is_whole_trade(order) {
      follows_trade(said, next, is_named)
    }
  }

  claim if result is :waiting(name) { has_name(said, name.who) and can_wait(name.who) }
  claim if begins_call(said, start) { result is :order(_, _) }

  if call_at(said, start) is some((order, next)) { return :order(order, next) }
  (name, after_name) = name_at(said, start) else return :nothing
  if is_company(said, start) or hides_call(said, start, after_name) { return :nothing }
  name.listen(said, after_name)
}

// In "Head couples trade", the name's last word begins the call. So it does in "Boys and girls
// chain back", though "chain back" is a call too.
fn hides_call(said: [Word], start: Size, after_name: Size) -> Bool {
  proved require after_name <= said.size
  claim never panics
  claim result == any at in start + 1..after_name { is_better_call(said, at, after_name) }

  for at in start + 1..after_name {
    if is_better_call(said, at, after_name) { return true }
  }

  false
}

// Any call is better than none, and one that the page can follow is better than one that it can't.
fn is_better_call(said: [Word], one: Size, other: Size) -> Bool {
  proved require max(one, other) <= said.size

  (order, _) = call_at(said, one) else return false
  (other_order, _) = call_at(said, other) else return true
  order is not none and other_order is none
}
