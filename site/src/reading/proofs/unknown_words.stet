// Matching stops at a word that no phrase uses, just as it does at the end of the line.
part of pattern

pub spec fn uses<T>(known: [Phrase<T>], text: Text) -> Bool {
  any phrase in known { phrase.pattern.has_word(text) }
}

pub spec fn Pattern.has_word(self, text: Text) -> Bool {
  has_choice(@slots, text) or has_choice(@unless, text)
}

spec fn has_choice(slots: [Slot], text: Text) -> Bool {
  any slot in slots { slot.choices.has(text) }
}

pub spec fn begin_alike(one: [Word], other: [Word], size: Int) -> Bool {
  0 <= size <= one.size
    and size <= other.size
    and every at in 0..size { one[at].text == other[at].text }
}

pub proof fn longest_stops<T: Copy>(known: [Phrase<T>], one: [Word], other: [Word], end: Int) {
  require begin_alike(one, other, end)
  require end == one.size or not uses(known, one[end].text)
  require end == other.size or not uses(known, other[end].text)
  claim identical(longest(known, one), longest(known, other))
  claim if longest(known, one) is some((_, size)) { 0 < size <= end }

  prove every at in 0..known.size {
    known[at].pattern.measure(one) == known[at].pattern.measure(other)
      and known[at].pattern.measure(one) <= end
  } by {
    measure_stops(known[at].pattern, one, other, end)
  }
}

pub proof fn measure_stops(pattern: Pattern, one: [Word], other: [Word], end: Int) {
  require begin_alike(one, other, end)
  require end == one.size or not pattern.has_word(one[end].text)
  require end == other.size or not pattern.has_word(other[end].text)
  claim pattern.measure(one) == pattern.measure(other) and pattern.measure(one) <= end

  if pattern.measure(one) > 0 {
    is_said_in_both(pattern, one, other, end, pattern.measure(one))
  }

  if pattern.measure(other) > 0 {
    is_said_in_both(pattern, other, one, end, pattern.measure(other))
  }
}

proof fn is_said_in_both(pattern: Pattern, one: [Word], other: [Word], end: Int, size: Int) {
  require begin_alike(one, other, end) and pattern.is_said(one, size)
  require end == one.size or not pattern.has_word(one[end].text)
  require end == other.size or not pattern.has_word(other[end].text)
  claim pattern.is_said(other, size) and size <= end

  spells_both(pattern.slots, one, other, end, size)
  prove every more in size + 1..=other.size { not spells(pattern.slots, other, more) } by {
    spells_both(pattern.slots, other, one, end, more)
  }

  prove every next in 1..=other.size - size { not spells(pattern.unless, other[size..], next) } by {
    spells_both(pattern.unless, other[size..], one[size..], end - size, next)
  }
}

proof fn spells_both(slots: [Slot], one: [Word], other: [Word], end: Int, size: Int) {
  require begin_alike(one, other, end)
  require end == one.size or not has_choice(slots, one[end].text)
  claim if spells(slots, one, size) { spells(slots, other, size) and size <= end }

  if slots.is_empty() { return }
  spells_both(slots[1..], one, other, end, size)
  if end > 0 {
    spells_both(slots[1..], one[1..], other[1..], end - 1, size - 1)
  }
}
