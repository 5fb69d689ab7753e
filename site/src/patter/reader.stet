import ../dance/calls { Call, Quarters, Who }
import ./pattern { longest }
import ./vocabulary
import ./words { Word, split }

// A call as it was said. `who` is none if nobody was named.
pub data Order { who: Who? = none, call: Call, quarters: Quarters = 4 }

// The bytes of a line that give a call. `order` is none if this page can't follow it.
pub data Cue { start: Size, end: Size, order: Order? }

// Whether a line has no call's name anywhere in it.
pub spec fn is_filler(line: Str) -> Bool {
  every at in 0..=split(line).size { longest(vocabulary.call_names, split(line)[at..]) is none }
}

pub fn find_cues(line: Str) -> List<Cue> {
  claim if is_filler(line) { result.is_empty() }

  said = split(line)
  var cues = List<Cue>(), at = 0
  while at < said.size {
    if longest(vocabulary.idioms, said[at..]) is some((_, size)) {
      at += size
    } else if order_at(said, at) is some((order, next)) {
      cues.push(Cue { start: said[at].start, end: said[next - 1].end, order })
      at = next
    } else {
      at += 1
    }
  }

  cues
}

// Reads a name, a call and a fraction, and returns them with the position of the next word.
fn order_at(said: [Word], start: Size) -> (Order?, Size)? {
  if call_at(said, start) is some(found) { return found }
  (name, after_name) = try name_at(said, start)
  (order, next) = try call_at(said, after_name)
  if name is some(who) and order is some(unnamed) { return (Order { ..unnamed, who }, next) }
  (none, next)
}

fn name_at(said: [Word], start: Size) -> (Who?, Size)? {
  if longest(vocabulary.ladies_names, said[start..]) is some((who, size))
      and longest(vocabulary.call_names, said[start + size..]) is some((some(:ladies_chain), _)) {
    return (who, start + size)
  }

  (who, size) = try longest(vocabulary.dancer_names, said[start..])
  var next = start + size
  if who is some(:heads | :sides | :centers | :everybody) and opens_clause(said, start) {
    return (who, skip_chatter(said, next))
  }

  while next < said.size and vocabulary.links.has(said[next].text) { next += 1 }
  (who, next)
}

// "All" opens too many other clauses, such as "All around the barn".
fn opens_clause(said: [Word], at: Size) -> Bool {
  if said[at].text == "all" { return false }
  first = if at > 0 and said[at - 1].text is "the" | "you" { at - 1 } else { at }
  first == 0 or vocabulary.lead_ins.has(said[first - 1].text)
}

// Dancers who are spoken to, as in "Heads, hurry up and pass thru", wait for their call until the
// sentence ends or someone else is named.
fn skip_chatter(said: [Word], start: Size) -> Size {
  for at in start..said.size {
    is_over = at > start and said[at].text == "."
    if is_over or call_at(said, at) is not none or names_others(said, at) { return at }
  }

  said.size
}

// The "all" in "Heads, y'all pass thru" is still the heads.
fn names_others(said: [Word], at: Size) -> Bool {
  if longest(vocabulary.idioms, said[at - 1..]) is not none { return false }
  said[at].text != "all" and longest(vocabulary.dancer_names, said[at..]) is not none
}

fn call_at(said: [Word], start: Size) -> (Order?, Size)? {
  (known, size) = try longest(vocabulary.call_names, said[start..])
  next = start + size
  call = known else return (none, next)
  if begins_other_phrase(said[next..]) { return (Order { call }, next) }
  if call == :square_thru and longest(vocabulary.hands, said[next..]) is some((count, more)) {
    return (count.map(quarters => Order { call, quarters }), next + more)
  }

  (quarters, more) = longest(vocabulary.fractions, said[next..]) else return (Order { call }, next)
  (Order { call, quarters }, next + more)
}

// In "circle left half sashay" or "circle left half the night", "half" isn't the circle's.
fn begins_other_phrase(rest: [Word]) -> Bool {
  longest(vocabulary.call_names, rest) is not none or longest(vocabulary.idioms, rest) is not none
}
