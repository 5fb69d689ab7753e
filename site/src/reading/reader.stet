import ../dance/calls { Call, Quarters, Who }
import ./pattern { Phrase, has_any, longest, longest_stops, measure_stops, uses }
import ./talk {
  begins_call, calls_for, follows_name, follows_trade, has_call, has_name, has_short_call,
  is_chatter, is_filler, is_plain,
}
import ./vocabulary
import ./words { Word, is_stop, opens_sentence, split }

part proofs/plain_words

// A call as it was said. `who` is none if nobody was named, and a circle may be said to be
// `of_four`. "Dosado your corner to a wave" `begins_with` a dosado with the corner.
pub data Order {
  who: Who? = none,
  call: Call,
  quarters: Quarters = 4,
  of_four: Bool = false,
  begins_with: Call? = none,
}

// The bytes of a line that give a call. `order` is none if this page can't follow it.
pub data Cue { start: Size, end: Size, order: Order? }

// A name that hasn't had its call yet. `who` is none if this page can't follow it. Only one that
// `is_addressed` waits through chatter, and it `is_just_said` until some has come. One that
// `hails_boys` is a word for the boys that begins a sentence, and the mark after it.
pub type Name {
  pub readonly who: Who?,
  is_addressed: Bool = false,
  is_just_said: Bool = true,
  hails_boys: Bool = false,
}
  claim if @is_addressed { can_wait(@who) }

// Whether the line above ended with a name and its comma.
pub spec fn is_fresh(carried: Name?) -> Bool { carried is some(name) and name.is_just_said }

// A line that ends in a comma can leave a name `waiting` for a call on the next line. If it was
// said on this one, `name_bytes` is where. `answers_above` is whether the first cue is the call
// that a name from above was waiting for.
pub data Reading { cues: List<Cue>, waiting: Name?, name_bytes: (Size, Size)?, answers_above: Bool }

// `carried` is the name that the line above left waiting.
pub fn read_line(line: Str, carried: Name? = none) -> Reading {
  claim if is_filler(line, is_fresh(carried)) { result.cues.is_empty() }
  claim every cue in result.cues {
    if cue.order is some(order) {
      calls_for(split(line), is_fresh(carried), order.call, order.quarters)
    }
  }

  read_words(split(line), carried)
}

// Where a line has plain words, it doesn't matter which or how many, and at its end it doesn't
// matter whether there are any. The same calls go to the same names, with the same fractions.
pub proof fn plain_words_change_nothing(
  one: Str,
  other: Str,
  before: Size,
  after: Size,
  carried: Name?,
) {
  require Pair { one: split(one), other: split(other), before, after }.differs_plainly()

  claim read_line(one, carried: carried).orders() == read_line(other, carried: carried).orders()
  claim after == 0
    or read_line(one, carried: carried).waiting == read_line(other, carried: carried).waiting

  same_gist(Pair { one: split(one), other: split(other), before, after }, carried)
}

// Two lines whose first `before` words and last `after` words are the same.
spec data Pair { one: [Word], other: [Word], before: Int, after: Int }

// In between, each has some plain words. At the end of a line, the other needn't have any.
spec fn Pair.differs_plainly(self) -> Bool {
  max(@one.size, @other.size) <= Size.max_items()
    and 0 <= @before
    and 0 <= @after
    and @before + @after < @one.size
    and (@before + @after < @other.size or (@after == 0 and @before == @other.size))
    and (every at in 0..@before { @one[at].text == @other[at].text })
    and (every at in @one.size - @after..@one.size {
      @one[at].text == @other[at - @one.size + @other.size].text
    })
    and (every at in @before..@one.size - @after { is_plain(@one[at].text) })
    and (every at in @before..@other.size - @after { is_plain(@other[at].text) })
}

spec fn Reading.orders(self) -> [Order?] { @cues.map(cue => cue.order) }

fn read_words(said: [Word], carried: Name?) -> Reading {
  // Only a line with a call in it has a cue, and only an idiom can keep it from having one.
  claim if not has_call(said) and not has_short_call(said, is_fresh(carried)) {
    result.cues.is_empty()
  }

  claim if has_call(said) and not has_any(vocabulary.idioms, said) { not result.cues.is_empty() }

  // No call, fraction or name is made up.
  claim every cue in result.cues {
    if cue.order is some(order) {
      calls_for(said, is_fresh(carried), order.call, order.quarters)
    }
  }

  claim every cue in result.cues {
    if cue.order is some(order) and order.who is not none {
      has_name(said, order.who) or (carried is some(name) and name.who == order.who)
    }
  }

  // A name waits only after a comma. It was said on this line, or else carried and given no call.
  claim if result.waiting is not none { said.last()?.text == "," }
  claim if result.waiting is some(name) {
    has_name(said, name.who)
      or (carried is some(above) and above.who == name.who and result.cues.is_empty())
  }

  claim if result.waiting is some(name) { name.who is not some(:boys | :girls | :ends) }

  // Dancers who were spoken to go on waiting through a line of chatter that ends in a comma.
  claim if carried is some(above)
      and above.is_addressed
      and is_chatter(said)
      and not has_short_call(said, is_fresh(carried))
      and said.last()?.text == ","
      and (every word in said { not is_stop(word.text) }) {
    result.waiting is some(name) and name.who == above.who and name.is_addressed
  }

  // These two are for `plain_words_change_nothing`.
  claim result.orders() == gist(said, carried).orders
  claim if said.last()?.text == "," { result.waiting == gist(said, carried).waiting }

  var cues = List<Cue>(), waiting: Name? = none, at = 0
  if carried is some(name) {
    match name.listen(said, 0) {
      :order(order, next) => {
        cues.push(Cue { start: said[name.due_at(said, 0)].start, end: said[next - 1].end, order })
        at = add_sequel(edit cues, order, said, next)
      }
      :waiting(still) => waiting = still
      :nothing => {}
    }
  }

  answers_above = not cues.is_empty()
  var named_at: Size? = none
  spec first_waiting = waiting
  prove if is_chatter(said) { not has_short_call(said, false) }
  while at < said.size {
    invariant if is_chatter(said) { waiting == first_waiting }
    invariant identical(
      Gist { orders: cues.map(cue => cue.order), waiting }.read_on(said, at),
      gist(said, carried),
    )
    invariant every cue in cues {
      if cue.order is some(order) {
        calls_for(said, is_fresh(carried), order.call, order.quarters)
      }
    }

    invariant if cues.is_empty() and not has_any(vocabulary.idioms, said) {
      every passed in 0..at { not begins_call(said, passed) }
    }

    if longest(vocabulary.idioms, said[at..]) is some((_, size)) {
      at += size
      continue
    }

    heard = heard_at(said, at)
    if heard is :order(order, next) {
      cues.push(Cue { start: said[at].start, end: said[next - 1].end, order })
      waiting = none
      at = add_sequel(edit cues, order, said, next)
    } else {
      // The first name counts, and not the "sides" inside "heads and sides".
      if waiting is none and heard is :waiting(name) {
        waiting = name
        named_at = at
      }

      at += 1
    }
  }

  if said.last()?.text != "," { waiting = none }
  name_bytes = if waiting is not none and named_at is some(start) {
    bytes_of_name(said, start)
  } else {
    none
  }

  Reading { cues, waiting, name_bytes, answers_above }
}

// Adds the cue for any call that goes on from the `first`, and returns where the next word is.
fn add_sequel(edit cues: List<Cue>, first: Order?, said: [Word], start: Size) -> Size {
  proved require start <= said.size

  (order, next) = sequel_at(first, said, start) else return start
  cues.push(Cue { start: said[start].start, end: said[next - 1].end, order })
  next
}

// Reads the run in "Boys trade and run", where the `first` call's words end at `start`.
fn sequel_at(first: Order?, said: [Word], start: Size) -> (Order?, Size)? {
  proved require start <= said.size
  claim never panics
  claim if result is some((_, next)) { is_whole_trade(first) and start < next <= said.size }
  claim if result is some((some(order), _)) { order.who == first?.who }
  claim every is_named: Bool {
    if result is some((some(order), _)) and follows_trade(said, start, is_named) {
      calls_for(said, is_named, order.call, order.quarters)
    }
  }

  if not is_whole_trade(first) { return none }
  (known, size) = try longest(vocabulary.trade_sequels, said[start..])
  with_amount(Order { who: first?.who, call: try known }, said, start + size)
}

fn is_whole_trade(order: Order?) -> Bool { order?.call == :trade and order?.quarters == 4 }

// Returns where the name at `start` begins and ends, without its comma.
fn bytes_of_name(said: [Word], start: Size) -> (Size, Size)? {
  proved require start < said.size
  claim never panics

  (_, size) = try phrase_at(vocabulary.dancer_names, vocabulary.opening_names, said, start)
  last = try said[start..start + size].last_where(word => word.text != ",")
  (said[start].start, last.end)
}

// An order comes with the position of the next word. A name is `waiting` if the line ends first.
type Heard = order(Order?, Size) | waiting(Name) | nothing

// Reads a name, a call and a fraction.
fn heard_at(said: [Word], start: Size) -> Heard {
  proved require start < said.size
  claim never panics
  claim if result is :order(_, next) {
    start < next <= said.size and (has_call(said) or has_short_call(said, false))
  }

  claim if result is :order(some(order), _) {
    calls_for(said, false, order.call, order.quarters)
      and (order.who is none or has_name(said, order.who))
  }

  claim every is_named: Bool {
    if result is :order(order, next) and is_whole_trade(order) {
      follows_trade(said, next, is_named)
    }
  }

  claim if result is :waiting(name) { has_name(said, name.who) and can_wait(name.who) }
  claim if begins_call(said, start) { result is :order(_, _) }

  if call_at(said, start) is some((order, next)) { return :order(order, next) }
  (name, after_name) = name_at(said, start) else return :nothing
  if is_company(said, start) or hides_call(said, start, after_name) { return :nothing }
  name.listen(said, after_name)
}

// Whether this is any word of a name that only says who they dance with.
fn is_company(said: [Word], at: Size) -> Bool {
  proved require at < said.size
  claim never panics
  claim result == any back in 0..vocabulary.max_name_size { is_in_company(said, at, back) }

  for back in 0..vocabulary.max_name_size {
    if is_in_company(said, at, back) { return true }
  }

  false
}

fn is_in_company(said: [Word], at: Size, words_before: Size) -> Bool {
  start = at - words_before
  start >= 2
    and vocabulary.with_the.measure(said[start - 2..]) == 2
    and is_inside_name(said, at, words_before)
}

// In "Head couples trade", the name's last word begins the call. So it does in "Boys and girls
// chain back", though "chain back" is a call too.
fn hides_call(said: [Word], start: Size, after_name: Size) -> Bool {
  proved require after_name <= said.size
  claim never panics
  claim result == any at in start + 1..after_name { is_better_call(said, at, after_name) }

  for at in start + 1..after_name {
    if is_better_call(said, at, after_name) { return true }
  }

  false
}

// Any call is better than none, and one that the page can follow is better than one that it can't.
fn is_better_call(said: [Word], one: Size, other: Size) -> Bool {
  proved require max(one, other) <= said.size

  (order, _) = call_at(said, one) else return false
  (other_order, _) = call_at(said, other) else return true
  order is not none and other_order is none
}

fn name_at(said: [Word], start: Size) -> (Name, Size)? {
  proved require start < said.size
  claim never panics
  claim if result is some((name, next)) {
    start < next <= said.size and has_name(said, name.who) and follows_name(said, next, false)
  }

  if longest(vocabulary.ladies_names, said[start..]) is some((who, size))
      and vocabulary.ladies_chain.measure(said[start + size..]) > 0 {
    return (Name { who }, start + size)
  }

  (who, size) = try phrase_at(vocabulary.dancer_names, vocabulary.opening_names, said, start)
  is_addressed = can_wait(who) and opens_clause(said, start)

  // Its comma goes with the name, so "turn back" is straight after "Couples one and three,".
  has_comma = is_addressed and said.get(start + size)?.text == ","
  hails_boys = who == :boys and size > 1
  (Name { who, is_addressed, hails_boys }, if has_comma { start + size + 1 } else { start + size })
}

fn can_wait(who: Who?) -> Bool { who is not some(:boys | :girls | :ends) }

fn Name.listen(self, said: [Word], start: Size) -> Heard {
  proved require start <= said.size
  claim never panics
  claim if result is :order(some(order), _) { order.who == @who }
  claim if result is :waiting(name) { name.who == @who and can_wait(@who) }
  claim every is_named: Bool {
    if result is :order(order, _) and (not @is_just_said or follows_name(said, start, is_named)) {
      (has_call(said) or has_short_call(said, is_named))
        and if order is some(known) { calls_for(said, is_named, known.call, known.quarters) }
    }
  }

  claim every is_named: Bool {
    if result is :order(order, next)
        and is_whole_trade(order)
        and (not @is_just_said or follows_name(said, start, is_named)) {
      follows_trade(said, next, is_named)
    }
  }

  due = @due_at(said, start)
  if due == said.size and can_wait(@who) {
    return :waiting(Name { ..self, is_just_said: start == said.size })
  }

  (order, next) = @short_call_at(said, start) else call_at(said, due) else return :nothing

  // "Boys, promenade that pretty little maid" is for all eight.
  if @hails_boys and order?.call == :promenade { return :nothing }
  if @who is some(who) and order is some(unnamed) { return :order(Order { ..unnamed, who }, next) }
  :order(none, next)
}

// Returns where this name's call has to begin, if the name is waiting at `start`.
fn Name.due_at(self, said: [Word], start: Size) -> Size {
  proved require start <= said.size

  if @short_call_at(said, start) is not none { return start }
  if @is_addressed {
    // The mark in "Heads! Pass thru" doesn't end the sentence.
    has_mark = @is_just_said and start < said.size and is_stop(said[start].text)
    return skip_chatter(said, if has_mark { start + 1 } else { start })
  }

  skip_links(said, start)
}

// Reads a call that's only one straight after a name. "Troubles all roll away" has no such name.
fn Name.short_call_at(self, said: [Word], start: Size) -> (Order?, Size)? {
  proved require start <= said.size
  claim never panics
  claim if result is some((_, next)) { @is_just_said and start < next <= said.size }
  claim every is_named: Bool {
    if result is some((order, next)) and follows_name(said, start, is_named) {
      has_short_call(said, is_named)
        and (not is_whole_trade(order) or follows_trade(said, next, is_named))
        and if order is some(known) { calls_for(said, is_named, known.call, known.quarters) }
    }
  }

  (known, size) = try longest(vocabulary.short_calls, said[start..])
  is_after_all = start > 0 and said[start - 1].text == "all"
  if not @is_just_said or is_after_all or call_at(said, start) is not none { return none }
  with_amount(Order { call: try known }, said, start + size)
}

fn skip_links(said: [Word], start: Size) -> Size {
  claim min(start, said.size) <= result <= said.size
  claim every at in start..result { is_link(said, at) }
  claim result == said.size or not is_link(said, result)

  for at in start..said.size {
    if not is_link(said, at) { return at }
  }

  said.size
}

// The "do" in "Boys do a U-turn back" is a link, but not the one in "Boys do-si-do".
fn is_link(said: [Word], at: Size) -> Bool {
  vocabulary.links.has(said[at].text) and call_at(said, at) is none
}

// The "and" inside "heads and sides" doesn't begin a clause, and nor does the mark in "couple #1".
fn opens_clause(said: [Word], at: Size) -> Bool {
  proved require at < said.size
  claim never panics

  if is_loose_all(said, at) or continues_name(said, at) { return false }
  follows_lead_in(said, if at > 0 and said[at - 1].text is "the" | "you" { at - 1 } else { at })
}

fn follows_lead_in(said: [Word], at: Size) -> Bool {
  at == 0 or vocabulary.lead_ins.has(said[at - 1].text)
}

// "All" opens too many other clauses, such as "All around the barn". But a clause that begins "all
// join hands" speaks to everybody.
fn is_loose_all(said: [Word], at: Size) -> Bool {
  said[at].text == "all"
    and not (follows_lead_in(said, at) and vocabulary.all_join_hands.measure(said[at..]) > 0)
}

fn continues_name(said: [Word], at: Size) -> Bool {
  claim result == any back in 1..vocabulary.max_name_size { is_inside_name(said, at, back) }

  for back in 1..vocabulary.max_name_size {
    if is_inside_name(said, at, back) { return true }
  }

  false
}

fn is_inside_name(said: [Word], at: Size, words_before: Size) -> Bool {
  at >= words_before and name_size(said, at - words_before) > words_before
}

// Dancers who are spoken to, as in "Heads, hurry up and pass thru", wait for their call until the
// sentence ends or someone else is named.
fn skip_chatter(said: [Word], start: Size) -> Size {
  claim if is_chatter(said) and (every word in said { not is_stop(word.text) }) {
    result == said.size
  }

  claim min(start, said.size) <= result <= said.size
  claim every at in start..result { not ends_wait(said, at) }
  claim result == said.size or ends_wait(said, result)

  for at in start..said.size {
    if ends_wait(said, at) { return at }
  }

  said.size
}

fn ends_wait(said: [Word], at: Size) -> Bool {
  proved require at < said.size
  claim never panics

  is_stop(said[at].text) or call_at(said, at) is not none or names_others(said, at)
}

// The "all" in "Heads, y'all pass thru" is still the heads.
fn names_others(said: [Word], at: Size) -> Bool {
  name_size(said, at) > (if is_loose_all(said, at) { 1 } else { 0 }) and not is_company(said, at)
}

// Returns how many words the name at `at` has. That's 0 if there's none, or it's part of an idiom.
fn name_size(said: [Word], at: Size) -> Size {
  claim if result > 0 { not is_chatter(said) }

  (who, size) = longest(vocabulary.dancer_names, said[at..]) else return 0
  prove has_name(said, who)
  if at > 0 and longest(vocabulary.idioms, said[at - 1..]) is not none { return 0 }
  if longest(vocabulary.idioms, said[at..]) is none { size } else { 0 }
}

// Returns the meaning and size of the phrase at `start`. An `opening` one has to begin a sentence.
fn phrase_at<T: Copy>(
  usual: [Phrase<T>],
  opening: [Phrase<T>],
  said: [Word],
  start: Size,
) -> (T, Size)? {
  proved require start <= said.size
  claim never panics
  claim if result is some((_, size)) { 0 < size <= said.size - start }

  if longest(opening, said[start..]) is some(found) and opens_sentence(said, start) { return found }
  longest(usual, said[start..])
}

fn call_at(said: [Word], start: Size) -> (Order?, Size)? {
  proved require start <= said.size
  claim never panics
  claim (result is not none) == begins_call(said, start)
  claim if result is some((_, next)) { start < next <= said.size }
  claim if result is some((some(order), _)) {
    order.who is none
      and order.call != :trade
      and calls_for(said, false, order.call, order.quarters)
  }

  proof vocabulary.trade_needs_a_name()
  (known, size) = try phrase_at(vocabulary.call_names, vocabulary.opening_calls, said, start)
  call = known else return (none, start + size)
  of_four = call.is_circle() and vocabulary.circle_four.measure(said[start..]) > 0
  with_amount(
    Order { call, of_four, begins_with: first_part(call, said[start..]) },
    said,
    start + size,
  )
}

fn first_part(call: Call, words: [Word]) -> Call? {
  if call != :dosado_to_a_wave { return none }
  (try longest(vocabulary.wave_dosados, words)).0
}

// Reads how much of a call to dance from the words after it, and returns where those end.
fn with_amount(whole: Order, said: [Word], start: Size) -> (Order?, Size) {
  proved require start <= said.size
  claim never panics
  claim start <= result.1 <= said.size
  claim if result.0 is some(order) {
    order == Order { ..whole, quarters: order.quarters }
      and (order.quarters == 4 or talk.begins_with_amount(said[start..], order.quarters))
  }

  claim if is_whole_trade(result.0) { result.1 == start }

  (quarters, size) = amount(whole.call, said[start..])
  next = start + size

  // However long a swing goes on, it ends the same way.
  if whole.call is not (:swing_partner | :swing_corner)
      and longest(vocabulary.repeats, said[next..]) is some((_, more)) {
    return (none, next + more)
  }

  (quarters.map(it => Order { ..whole, quarters: it }), next)
}

// Returns the count or fraction that the words begin with, and its size.
fn amount(call: Call, words: [Word]) -> (Quarters?, Size) {
  claim never panics
  claim result.1 <= words.size

  // In "square thru four ladies chain", the "four" is the ladies'.
  if longest(vocabulary.call_names, words) is not none { return (4, 0) }
  if call == :square_thru and longest(vocabulary.hands, words) is some(count) { return count }
  (quarters, size) = longest(vocabulary.fractions, words) else return (4, 0)
  tells_how =
    call == :swing_thru and quarters == 2 and vocabulary.by_a_hand.measure(words[size..]) > 0
  if tells_how { (4, 0) } else { (quarters, size) }
}
