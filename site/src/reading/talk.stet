// What the claims mean by filler, a name and a call. None of this uses the matcher or the reader.
import ../dance/calls { Call, Quarters, Who }
import ./pattern { Phrase, begins_with_any, means, uses }
import ./vocabulary { Sense }
import ./words { Word, is_first_word, split }

// Whether a line has no call's name anywhere in it. It `is_named` if the line above ended with a
// name that's still waiting.
pub spec fn is_filler(line: Str, is_named: Bool) -> Bool {
  not has_call(split(line)) and not has_short_call(split(line), is_named)
}

pub spec fn has_short_call(said: [Word], is_named: Bool) -> Bool {
  any at in 0..said.size {
    begins_with_any(vocabulary.short_calls, said[at..]) and follows_name(said, at, is_named)
  }
}

// Whether a name comes straight before `at`, with no more than a comma between.
pub spec fn follows_name(said: [Word], at: Int, is_named: Bool) -> Bool {
  if at == 0 { return is_named }
  ends_name(said, at) or (said[at - 1].text == "," and ends_name(said, at - 1))
}

// Whether a name and its trade come straight before `at`.
pub spec fn follows_trade(said: [Word], at: Int, is_named: Bool) -> Bool {
  any start in 0..at {
    follows_name(said, start, is_named)
      and is_call(vocabulary.short_calls, said[start..], at - start, :trade)
  }
}

spec fn ends_name(said: [Word], end: Int) -> Bool {
  any start in 0..end {
    any who: Who? { is_name(said[start..], end - start, who) }
  }
}

pub spec fn has_call(said: [Word]) -> Bool {
  any at in 0..said.size { begins_call(said, at) }
}

pub spec fn begins_call(said: [Word], at: Int) -> Bool {
  begins_with_any(vocabulary.call_names, said[at..])
    or (begins_with_any(vocabulary.opening_calls, said[at..]) and is_first_word(said, at))
}

// Whether these words have neither a call nor a name in them.
pub spec fn is_chatter(said: [Word]) -> Bool {
  not has_call(said) and every who: Who? { not has_name(said, who) }
}

// Whether these words name those dancers anywhere.
pub spec fn has_name(said: [Word], who: Who?) -> Bool {
  any at in 0..said.size { begins_with_name(said[at..], who) }
}

spec fn begins_with_name(said: [Word], who: Who?) -> Bool {
  any size in 1..=said.size { is_name(said, size, who) }
}

spec fn is_name(said: [Word], size: Int, who: Who?) -> Bool {
  means(vocabulary.dancer_names, said, size, who)
    or means(vocabulary.opening_names, said, size, who)
    or (who is some(ladies)
      and means(vocabulary.ladies_names, said, size, ladies)
      and any more in 1..=said.size - size { vocabulary.ladies_chain.is_said(said[size..], more) })
}

// Whether the first `size` words are a phrase for this call.
spec fn is_call(known: [Phrase<Sense?>], said: [Word], size: Int, call: Call) -> Bool {
  any phrase in known {
    phrase.pattern.is_said(said, size) and phrase.meaning?.call == call
  }
}

// Whether the words begin with this call, and then with its fraction if it's shortened.
spec fn begins_with_order(
  known: [Phrase<Sense?>],
  said: [Word],
  call: Call,
  quarters: Quarters,
) -> Bool {
  any size in 1..=said.size {
    is_call(known, said, size, call)
      and (quarters == 4 or begins_with_amount(said[size..], quarters))
  }
}

pub spec fn begins_with_amount(said: [Word], quarters: Quarters) -> Bool {
  any size in 1..=said.size {
    means(vocabulary.fractions, said, size, quarters)
      or means(vocabulary.hands, said, size, some(quarters))
  }
}

// Whether these words ask for that much of the call anywhere.
pub spec fn calls_for(said: [Word], is_named: Bool, call: Call, quarters: Quarters) -> Bool {
  any at in 0..said.size {
    begins_with_order(vocabulary.call_names, said[at..], call, quarters)
      or (follows_name(said, at, is_named)
        and begins_with_order(vocabulary.short_calls, said[at..], call, quarters))
      or (follows_trade(said, at, is_named)
        and begins_with_order(vocabulary.trade_sequels, said[at..], call, quarters))
      or (is_first_word(said, at)
        and begins_with_order(vocabulary.opening_calls, said[at..], call, quarters))
  }
}

// Whether a word is nowhere in the vocabulary, as "hurry" and "barn" aren't.
pub spec fn is_plain(text: Text) -> Bool {
  not uses(vocabulary.call_names, text)
    and not uses(vocabulary.dancer_names, text)
    and not uses(vocabulary.short_calls, text)
    and not uses(vocabulary.trade_sequels, text)
    and not uses(vocabulary.opening_calls, text)
    and not uses(vocabulary.opening_names, text)
    and not uses(vocabulary.ladies_names, text)
    and not vocabulary.ladies_chain.has_word(text)
    and not vocabulary.with_the.has_word(text)
    and not vocabulary.all_join_hands.has_word(text)
    and not uses(vocabulary.fractions, text)
    and not vocabulary.by_a_hand.has_word(text)
    and not uses(vocabulary.hands, text)
    and not uses(vocabulary.repeats, text)
    and not uses(vocabulary.idioms, text)
    and not vocabulary.links.has(text)
    and not vocabulary.lead_ins.has(text)
    and text is not ("," | "." | "!" | ":" | "—" | "(" | ")" | "#" | "*" | "all" | "the" | "you")
}
