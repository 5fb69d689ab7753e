// Tells where a line has a name for some dancers, and whether it speaks to them.
import ./pattern { longest }
import ./talk { has_name, is_chatter }
import ./vocabulary
import ./words { Word }

// Returns how many words the name at `at` has. That's 0 if there's none, or it's part of an idiom.
internal fn name_size(said: [Word], at: Size) -> Size {
  claim if result > 0 { not is_chatter(said) }

  (who, size) = longest(vocabulary.dancer_names, said[at..]) else return 0
  prove has_name(said, who)
  if at > 0 and longest(vocabulary.idioms, said[at - 1..]) is not none { return 0 }
  if longest(vocabulary.idioms, said[at..]) is none { size } else { 0 }
}

internal fn is_inside_name(said: [Word], at: Size, words_before: Size) -> Bool {
  at >= words_before and name_size(said, at - words_before) > words_before
}

// How much a name counts for. "All" is in so much talk that a name counts for less if it begins
// with that. "All around the barn" speaks to nobody, "Heads, y'all pass thru" is still for the
// heads, and "Troubles all roll away" has no call.
internal table Weight | can_address: Bool | ends_a_wait: Bool | takes_short_calls: Bool {
  full                | true              | true              | true
  all_and_more        | false             | true              | true
  bare_all            | false             | false             | false
}

// Weighs the name of `size` words at `at`.
internal fn weigh(said: [Word], at: Size, size: Size) -> Weight {
  if said[at].text != "all" { return :full }
  if follows_lead_in(said, at) and vocabulary.all_join_hands.measure(said[at..]) > 0 {
    return :full
  }

  if size == 1 { :bare_all } else { :all_and_more }
}

// Whether the name here ends the wait of one that came before it.
internal fn names_others(said: [Word], at: Size) -> Bool {
  size = name_size(said, at)
  size > 0 and weigh(said, at, size).ends_a_wait and not is_company(said, at)
}

// The "and" inside "heads and sides" doesn't begin a clause, and nor does the mark in "couple #1".
internal fn opens_clause(said: [Word], at: Size) -> Bool {
  proved require at < said.size
  claim never panics

  if continues_name(said, at) { return false }
  follows_lead_in(said, if at > 0 and said[at - 1].text is "the" | "you" { at - 1 } else { at })
}

fn follows_lead_in(said: [Word], at: Size) -> Bool {
  at == 0 or vocabulary.lead_ins.has(said[at - 1].text)
}

fn continues_name(said: [Word], at: Size) -> Bool {
  claim result == any back in 1..vocabulary.max_name_size { is_inside_name(said, at, back) }

  for back in 1..vocabulary.max_name_size {
    if is_inside_name(said, at, back) { return true }
  }

  false
}

// Whether this is any word of a name that only says who they dance with.
internal fn is_company(said: [Word], at: Size) -> Bool {
  proved require at < said.size
  claim never panics
  claim result == any back in 0..vocabulary.max_name_size { is_in_company(said, at, back) }

  for back in 0..vocabulary.max_name_size {
    if is_in_company(said, at, back) { return true }
  }

  false
}

internal fn is_in_company(said: [Word], at: Size, words_before: Size) -> Bool {
  start = at - words_before
  start >= 2
    and vocabulary.with_the.measure(said[start - 2..]) == 2
    and is_inside_name(said, at, words_before)
}
