// Proves that plain words change nothing, by following the reader through two lines at once, a
// function at a time.
part of reader

import ../amounts { leading_amount, with_amount }
import ../names { is_in_company, is_inside_name, name_size, names_others, opens_clause, weigh }
import ../pattern { Phrase, longest_stops, measure_stops, phrase_at, uses }
import ../talk { is_plain }
import ../waiting { skip_chatter, skip_links }

// Where a line has plain words, it doesn't matter which or how many, and at its end it doesn't
// matter whether there are any. The same calls go to the same names, with the same fractions.
pub proof fn plain_words_change_nothing(
  one: Str,
  other: Str,
  before: Size,
  after: Size,
  carried: Name?,
) {
  require Pair { one: split(one), other: split(other), before, after }.differs_plainly()

  claim read_line(one, carried: carried).orders() == read_line(other, carried: carried).orders()
  claim after == 0
    or read_line(one, carried: carried).waiting == read_line(other, carried: carried).waiting

  same_gist(Pair { one: split(one), other: split(other), before, after }, carried)
}

// Two lines whose first `before` words and last `after` words are the same.
spec data Pair { one: [Word], other: [Word], before: Int, after: Int }

// In between, each has some plain words. At the end of a line, the other needn't have any.
spec fn Pair.differs_plainly(self) -> Bool {
  max(@one.size, @other.size) <= Size.max_items()
    and 0 <= @before
    and 0 <= @after
    and @before + @after < @one.size
    and (@before + @after < @other.size or (@after == 0 and @before == @other.size))
    and (every at in 0..@before { @one[at].text == @other[at].text })
    and (every at in @one.size - @after..@one.size {
      @one[at].text == @other[at - @one.size + @other.size].text
    })
    and (every at in @before..@one.size - @after { is_plain(@one[at].text) })
    and (every at in @before..@other.size - @after { is_plain(@other[at].text) })
}

spec fn Reading.orders(self) -> [Order?] { @cues.map(cue => cue.order) }

// Whether `i` in one line is the same place as `j` in the other.
spec fn Pair.aligns(self, i: Int, j: Int) -> Bool {
  (i == j and 0 <= i <= @before)
    or (@one.size - i == @other.size - j and 0 <= @one.size - i <= @after)
}

spec fn Pair.shared_from(self, i: Int) -> Int {
  if i <= @before { @before - i } else { @one.size - i }
}

proof fn same_phrase<T: Copy>(known: [pattern.Phrase<T>], pair: Pair, i: Int, j: Int) {
  require pair.differs_plainly() and pair.aligns(i, j)
  require every text: Text {
    if is_plain(text) { not uses(known, text) }
  }

  claim identical(longest(known, pair.one[i..]), longest(known, pair.other[j..]))
  claim if longest(known, pair.one[i..]) is some((_, size)) { 0 < size <= pair.shared_from(i) }

  longest_stops(known, pair.one[i..], pair.other[j..], pair.shared_from(i))
}

proof fn same_phrase_at<T: Copy>(
  usual: [Phrase<T>],
  opening: [Phrase<T>],
  pair: Pair,
  i: Size,
  j: Size,
) {
  require pair.differs_plainly() and pair.aligns(i, j)
  require max(usual.size, opening.size) <= Size.max_items()
  require every text: Text {
    if is_plain(text) { not uses(usual, text) and not uses(opening, text) }
  }

  claim identical(phrase_at(usual, opening, pair.one, i), phrase_at(usual, opening, pair.other, j))
  claim if phrase_at(usual, opening, pair.one, i) is some((_, size)) {
    0 < size <= pair.shared_from(i)
  }

  same_phrase(usual, pair, i, j)
  same_phrase(opening, pair, i, j)
  if pair.has_word_at(i, j) { same_first_word(pair, i, j) }
}

proof fn same_first_word(pair: Pair, i: Int, j: Int) {
  require pair.differs_plainly() and pair.has_word_at(i, j)
  claim words.is_first_word(pair.one, i) == words.is_first_word(pair.other, j)
  decreases i

  same_word(pair, i, j)
  if pair.has_word_at(i - 1, j - 1) { same_first_word(pair, i - 1, j - 1) }
}

// Whether both lines have the same order, ending at the same place, or neither has one.
spec fn Pair.orders_alike(self, one: (Order?, Size)?, other: (Order?, Size)?) -> Bool {
  match (one, other) {
    (some((order, next)), some((other_order, other_next))) =>
      order == other_order and @aligns(next, other_next)
    (none, none) => true
    else => false
  }
}

proof fn same_amount(pair: Pair, whole: Order, i: Size, j: Size) {
  require pair.differs_plainly() and pair.aligns(i, j)
  claim pair.orders_alike(with_amount(whole, pair.one, i), with_amount(whole, pair.other, j))

  same_phrase(vocabulary.call_names, pair, i, j)
  same_phrase(vocabulary.hands, pair, i, j)
  same_phrase(vocabulary.fractions, pair, i, j)
  if longest(vocabulary.fractions, pair.one[i..]) is some((_, said)) {
    measure_stops(
      vocabulary.by_a_hand,
      pair.one[i..][said..],
      pair.other[j..][said..],
      pair.shared_from(i + said),
    )
  }

  (_, size) = leading_amount(whole.call, pair.one[i..])
  same_phrase(vocabulary.repeats, pair, i + size, j + size)
}

proof fn same_short_call(pair: Pair, name: Name, i: Size, j: Size) {
  require pair.differs_plainly() and pair.aligns(i, j)
  claim pair.orders_alike(name.short_call_at(pair.one, i), name.short_call_at(pair.other, j))

  same_phrase(vocabulary.short_calls, pair, i, j)
  (some(Sense { call, .. }), size) = longest(vocabulary.short_calls, pair.one[i..]) else return
  same_word(pair, i, j)
  same_call(pair, i, j)
  same_amount(pair, Order { call }, i + size, j + size)
}

proof fn same_call(pair: Pair, i: Size, j: Size) {
  require pair.differs_plainly() and pair.aligns(i, j)
  claim pair.orders_alike(call_at(pair.one, i), call_at(pair.other, j))

  same_phrase_at(vocabulary.call_names, vocabulary.opening_calls, pair, i, j)
  (some(Sense { call, of_four, begins_with }), size) =
    phrase_at(vocabulary.call_names, vocabulary.opening_calls, pair.one, i) else return
  same_amount(pair, Order { call, of_four, begins_with }, i + size, j + size)
}

proof fn same_sequel(pair: Pair, first: Order?, i: Size, j: Size) {
  require pair.differs_plainly() and pair.aligns(i, j)
  claim pair.orders_alike(sequel_at(first, pair.one, i), sequel_at(first, pair.other, j))

  same_phrase(vocabulary.trade_sequels, pair, i, j)
  (some(Sense { call, .. }), size) = longest(vocabulary.trade_sequels, pair.one[i..]) else return
  same_amount(pair, Order { who: first?.who, call }, i + size, j + size)
}

proof fn plain_begins_nothing(said: [Word], at: Size) {
  require said.size <= Size.max_items() and at < said.size and is_plain(said[at].text)
  claim longest(vocabulary.idioms, said[at..]) is none
  claim call_at(said, at) is none and name_size(said, at) == 0 and not names_others(said, at)
  claim heard_at(said, at) is :nothing

  longest_stops(vocabulary.idioms, said[at..], said[at..], 0)
  longest_stops(vocabulary.call_names, said[at..], said[at..], 0)
  longest_stops(vocabulary.dancer_names, said[at..], said[at..], 0)
  longest_stops(vocabulary.ladies_names, said[at..], said[at..], 0)
  longest_stops(vocabulary.opening_names, said[at..], said[at..], 0)
}

spec fn Pair.has_word_at(self, i: Int, j: Int) -> Bool { @aligns(i, j) and @shared_from(i) > 0 }

proof fn same_word(pair: Pair, i: Int, j: Int) {
  require pair.differs_plainly() and pair.has_word_at(i, j)
  claim pair.one[i].text == pair.other[j].text and (i == 0) == (j == 0)
  claim i == 0
    or pair.has_word_at(i - 1, j - 1)
    or (is_plain(pair.one[i - 1].text) and is_plain(pair.other[j - 1].text))
}

proof fn same_name_size(pair: Pair, i: Size, j: Size) {
  require pair.differs_plainly() and pair.has_word_at(i, j)
  claim name_size(pair.one, i) == name_size(pair.other, j)

  same_phrase(vocabulary.dancer_names, pair, i, j)
  same_phrase(vocabulary.idioms, pair, i, j)
  if pair.has_word_at(i - 1, j - 1) {
    same_phrase(vocabulary.idioms, pair, i - 1, j - 1)
  } else if i > 0 {
    plain_begins_nothing(pair.one, i - 1)
    plain_begins_nothing(pair.other, j - 1)
  }
}

proof fn same_weight(pair: Pair, i: Size, j: Size) {
  require pair.differs_plainly() and pair.has_word_at(i, j)
  claim every size: Size { weigh(pair.one, i, size) == weigh(pair.other, j, size) }

  measure_stops(vocabulary.all_join_hands, pair.one[i..], pair.other[j..], pair.shared_from(i))
}

proof fn same_opening(pair: Pair, i: Size, j: Size) {
  require pair.differs_plainly() and pair.has_word_at(i, j)
  claim opens_clause(pair.one, i) == opens_clause(pair.other, j)

  prove every back in 1..vocabulary.max_name_size {
    is_inside_name(pair.one, i, back) == is_inside_name(pair.other, j, back)
  } by {
    same_inside(pair, i, j, back)
  }
}

proof fn same_inside(pair: Pair, i: Size, j: Size, back: Size) {
  require pair.differs_plainly() and pair.has_word_at(i, j)
  claim is_inside_name(pair.one, i, back) == is_inside_name(pair.other, j, back)

  if i < pair.before or i - back >= pair.one.size - pair.after {
    if i >= back { same_name_size(pair, i - back, j - back) }
    return
  }

  // In neither line can a name reach here from across the plain words.
  if i >= back {
    name_stops(pair.one, i - back, pair.one.size - pair.after - 1)
  }

  if j >= back {
    name_stops(pair.other, j - back, pair.other.size - pair.after - 1)
  }
}

proof fn name_stops(said: [Word], at: Size, plain: Size) {
  require said.size <= Size.max_items() and at <= plain < said.size and is_plain(said[plain].text)
  claim name_size(said, at) <= plain - at

  longest_stops(vocabulary.dancer_names, said[at..], said[at..], plain - at)
}

proof fn same_name(pair: Pair, i: Size, j: Size) {
  require pair.differs_plainly() and pair.has_word_at(i, j)
  claim match (name_at(pair.one, i), name_at(pair.other, j)) {
    (some((name, next)), some((other_name, other_next))) =>
      name == other_name and next - i == other_next - j and next - i <= pair.shared_from(i)
    (none, none) => true
    else => false
  }

  same_opening(pair, i, j)
  same_weight(pair, i, j)
  same_phrase_at(vocabulary.dancer_names, vocabulary.opening_names, pair, i, j)

  same_phrase(vocabulary.ladies_names, pair, i, j)
  (_, size) = longest(vocabulary.ladies_names, pair.one[i..]) else return
  measure_stops(
    vocabulary.ladies_chain,
    pair.one[i + size..],
    pair.other[j + size..],
    pair.shared_from(i + size),
  )
}

proof fn same_company(pair: Pair, i: Size, j: Size) {
  require pair.differs_plainly() and pair.has_word_at(i, j)
  claim is_company(pair.one, i) == is_company(pair.other, j)

  prove every back in 0..vocabulary.max_name_size {
    is_in_company(pair.one, i, back) == is_in_company(pair.other, j, back)
  } by {
    same_in_company(pair, i, j, back)
  }
}

proof fn same_in_company(pair: Pair, i: Size, j: Size, back: Size) {
  require pair.differs_plainly() and pair.has_word_at(i, j)
  claim is_in_company(pair.one, i, back) == is_in_company(pair.other, j, back)

  same_inside(pair, i, j, back)
  (from, other_from) = (i - back - 2, j - back - 2)
  if i < pair.before or from >= pair.one.size - pair.after {
    if from < 0 { return }
    measure_stops(
      vocabulary.with_the,
      pair.one[from..],
      pair.other[other_from..],
      pair.shared_from(from),
    )
    return
  }

  company_stops(pair.one, i, back, pair.one.size - pair.after - 1)
  company_stops(pair.other, j, back, pair.other.size - pair.after - 1)
}

proof fn company_stops(said: [Word], at: Size, back: Size, plain: Size) {
  require said.size <= Size.max_items() and at - back - 2 <= plain < at < said.size
  require is_plain(said[plain].text)
  claim not is_in_company(said, at, back)

  from = at - back - 2
  if from < 0 { return }
  measure_stops(vocabulary.with_the, said[from..], said[from..], plain - from)
  if at - back <= plain { name_stops(said, at - back, plain) }
}

proof fn same_skip_links(pair: Pair, i: Size, j: Size) {
  require pair.differs_plainly() and pair.aligns(i, j)
  claim pair.aligns(skip_links(pair.one, i), skip_links(pair.other, j))
  decreases pair.one.size - i

  if not pair.has_word_at(i, j) { return }
  same_call(pair, i, j)
  same_skip_links(pair, i + 1, j + 1)
}

proof fn same_skip_chatter(pair: Pair, i: Size, j: Size) {
  require pair.differs_plainly() and pair.aligns(i, j)
  claim pair.aligns(skip_chatter(pair.one, i), skip_chatter(pair.other, j))
  decreases pair.one.size - i

  if pair.has_word_at(i, j) {
    same_call(pair, i, j)
    same_name_size(pair, i, j)
    same_weight(pair, i, j)
    same_company(pair, i, j)
    same_skip_chatter(pair, i + 1, j + 1)
  } else if i == pair.before {
    skips_plain(pair.one, i, pair.one.size - pair.after)
    skips_plain(pair.other, j, pair.other.size - pair.after)
    same_skip_chatter(pair, pair.one.size - pair.after, pair.other.size - pair.after)
  }
}

proof fn skips_plain(said: [Word], from: Size, to: Size) {
  require from <= to <= said.size <= Size.max_items()
  require every at in from..to { is_plain(said[at].text) }
  claim skip_chatter(said, from) == skip_chatter(said, to)
  decreases to - from

  if from == to { return }
  plain_begins_nothing(said, from)
  skips_plain(said, from + 1, to)
}

// Chatter at the very end can change whether a name is left waiting, but never an order.
spec fn Pair.hears_alike(self, one: Heard, other: Heard) -> Bool {
  match (one, other) {
    (:order(order, next), :order(other_order, other_next)) =>
      order == other_order and @aligns(next, other_next)
    (:order(_, _), _) | (_, :order(_, _)) => false
    else => @after == 0 or one == other
  }
}

proof fn same_listening(pair: Pair, name: Name, i: Size, j: Size) {
  require pair.differs_plainly() and pair.aligns(i, j)
  claim pair.hears_alike(name.listen(pair.one, i), name.listen(pair.other, j))

  same_short_call(pair, name, i, j)
  same_skip_links(pair, i, j)

  // A name that's spoken to waits from here, or from just past a mark.
  same_skip_chatter(pair, i, j)
  if pair.has_word_at(i, j) { same_skip_chatter(pair, i + 1, j + 1) }

  same_call(pair, name.due_at(pair.one, i), name.due_at(pair.other, j))
}

proof fn same_hiding(pair: Pair, i: Size, j: Size, size: Size) {
  require pair.differs_plainly() and pair.aligns(i, j) and size <= pair.shared_from(i)
  claim hides_call(pair.one, i, i + size) == hides_call(pair.other, j, j + size)

  same_call(pair, i + size, j + size)
  prove every at in i + 1..i + size {
    is_better_call(pair.one, at, i + size) == is_better_call(pair.other, at - i + j, j + size)
  } by {
    same_call(pair, at, at - i + j)
  }
}

proof fn same_hearing(pair: Pair, i: Size, j: Size) {
  require pair.differs_plainly() and pair.has_word_at(i, j)
  claim pair.hears_alike(heard_at(pair.one, i), heard_at(pair.other, j))

  same_call(pair, i, j)
  same_name(pair, i, j)
  same_company(pair, i, j)
  (name, next) = name_at(pair.one, i) else return
  same_hiding(pair, i, j, next - i)
  same_listening(pair, name, next, next - i + j)
}

// What has been read so far, without the places where it was said.
spec data Gist { orders: [Order?] = [], waiting: Name? = none }

// `read_words` as a recursion, so that two readings can be compared by induction.
spec fn gist(said: [Word], carried: Name?) -> Gist {
  require said.size <= Size.max_items()

  heard = heard_first(said, carried)
  Gist {}.adding(heard, said).read_on(said, next_or(heard, said, 0))
}

spec fn heard_first(said: [Word], carried: Name?) -> Heard {
  require said.size <= Size.max_items()

  if carried is some(name) { name.listen(said, 0) } else { :nothing }
}

spec fn Gist.read_on(self, said: [Word], at: Int) -> Gist {
  require said.size <= Size.max_items() and 0 <= at
  decreases said.size - at

  if at >= said.size { return self }
  if longest(vocabulary.idioms, said[at..]) is some((_, size)) { return @read_on(said, at + size) }
  heard = heard_at(said, at)
  @adding(heard, said).read_on(said, next_or(heard, said, at + 1))
}

spec fn Gist.adding(self, heard: Heard, said: [Word]) -> Gist {
  require is_within(heard, said)

  match heard {
    :order(order, next) if sequel_at(order, said, next) is some((sequel, _)) => Gist {
      orders: @orders + [order] + [sequel],
      waiting: none,
    }
    :order(order, _) => Gist { orders: @orders + [order], waiting: none }
    :waiting(name) if @waiting is none => Gist { orders: @orders, waiting: name }
    else => self
  }
}

spec fn next_or(heard: Heard, said: [Word], otherwise: Int) -> Int {
  require is_within(heard, said)

  :order(order, next) = heard else return otherwise
  if sequel_at(order, said, next) is some((_, after)) { after } else { next }
}

spec fn is_within(heard: Heard, said: [Word]) -> Bool {
  said.size <= Size.max_items()
    and (heard is not :order(_, _) or (heard is :order(_, next) and next <= said.size))
}

spec fn Pair.reads_alike(self, one: Gist, other: Gist) -> Bool {
  one.orders == other.orders and (@after == 0 or one.waiting == other.waiting)
}

proof fn reads_past_plain(so_far: Gist, said: [Word], from: Size, to: Size) {
  require from <= to <= said.size <= Size.max_items()
  require every at in from..to { is_plain(said[at].text) }
  claim identical(so_far.read_on(said, from), so_far.read_on(said, to))
  decreases to - from

  if from == to { return }
  plain_begins_nothing(said, from)
  reads_past_plain(so_far, said, from + 1, to)
}

proof fn same_rest(pair: Pair, i: Size, j: Size, one: Gist, other: Gist) {
  require pair.differs_plainly() and pair.aligns(i, j) and pair.reads_alike(one, other)
  claim pair.reads_alike(one.read_on(pair.one, i), other.read_on(pair.other, j))
  decreases pair.one.size - i

  if i == pair.one.size { return }
  if i == pair.before {
    reads_past_plain(one, pair.one, i, pair.one.size - pair.after)
    reads_past_plain(other, pair.other, j, pair.other.size - pair.after)
    same_rest(pair, pair.one.size - pair.after, pair.other.size - pair.after, one, other)
    return
  }

  same_phrase(vocabulary.idioms, pair, i, j)
  if longest(vocabulary.idioms, pair.one[i..]) is some((_, size)) {
    same_rest(pair, i + size, j + size, one, other)
    return
  }

  same_hearing(pair, i, j)
  (heard, other_heard) = (heard_at(pair.one, i), heard_at(pair.other, j))
  if heard is :order(order, next) and other_heard is :order(_, other_next) {
    same_sequel(pair, order, next, other_next)
  }

  same_rest(
    pair,
    next_or(heard, pair.one, i + 1),
    next_or(other_heard, pair.other, j + 1),
    one.adding(heard, pair.one),
    other.adding(other_heard, pair.other),
  )
}

proof fn same_gist(pair: Pair, carried: Name?) {
  require pair.differs_plainly()
  claim pair.reads_alike(gist(pair.one, carried), gist(pair.other, carried))

  if carried is some(name) { same_listening(pair, name, 0, 0) }
  (heard, other_heard) = (heard_first(pair.one, carried), heard_first(pair.other, carried))
  if heard is :order(order, next) and other_heard is :order(_, other_next) {
    same_sequel(pair, order, next, other_next)
  }

  same_rest(
    pair,
    next_or(heard, pair.one, 0),
    next_or(other_heard, pair.other, 0),
    Gist {}.adding(heard, pair.one),
    Gist {}.adding(other_heard, pair.other),
  )
}
