import ./words { Word, opens_sentence }

part proofs/unknown_words

data Slot { choices: List<Text>, is_optional: Bool }

// The ways to say one phrase. In "circle to? the? left", the words with a "?" may be left out, and
// "thru|through" stands for either word. Any words after "unless" are ones that mustn't come next.
pub type Pattern { openers: List<Text>, slots: List<Slot>, unless: List<Slot> }
  claim every text: Text {
    if may_open(@slots, text) { @openers.has(text) }
  }
  claim is_clear(@slots) and is_clear(@unless)

// Whether the first `size` words are the phrase, said in full, and not followed by its "unless".
pub spec fn Pattern.is_said(self, words: [Word], size: Int) -> Bool {
  1 <= size <= words.size
    and spells(@slots, words, size)
    and (every more in size + 1..=words.size { not spells(@slots, words, more) })
    and (every next in 1..=words.size - size { not spells(@unless, words[size..], next) })
}

// Whether there's any way to put the first `size` words in the slots, leaving only optional ones
// out.
spec fn spells(slots: [Slot], words: [Word], size: Int) -> Bool {
  claim if result { 0 <= size <= words.size }
  claim if result and size > 0 { may_open(slots, words[0].text) }
  claim if size == 0 {
    result == every slot in slots { slot.is_optional }
  }

  slot = slots.first() else return size == 0
  fits = not words.is_empty() and slot.choices.has(words[0].text)
  (fits and spells(slots[1..], words[1..], size - 1))
    or (slot.is_optional and spells(slots[1..], words, size))
}

spec fn may_open(slots: [Slot], text: Text) -> Bool {
  slot = slots.first() else return false
  slot.choices.has(text) or (slot.is_optional and may_open(slots[1..], text))
}

// No word for an optional slot could also begin what follows, so a match never has to back up.
spec fn is_clear(slots: [Slot]) -> Bool {
  every at, slot in slots {
    if slot.is_optional {
      every text in slot.choices { not may_open(slots[at + 1..], text) }
    }
  }
}

pub fn Pattern.new(text: Str) -> Pattern {
  (phrase, unless) = text.cut_text(" unless ")
  slots = parse_slots(phrase)
  if slots.all(slot => slot.is_optional) { panic("a phrase needs a word") }
  Pattern { openers: first_words(slots), slots, unless: unless.map(parse_slots) else [] }
}

fn first_words(slots: [Slot]) -> List<Text> {
  claim every text: Text { result.has(text) == may_open(slots, text) }

  slot = slots.first() else return []
  if slot.is_optional { slot.choices + first_words(slots[1..]) } else { slot.choices }
}

fn parse_slots(text: Str) -> List<Slot> {
  claim is_clear(result)

  var slots = List<Slot>()
  for slot in text.split(' ') {
    choices = (slot.strip_suffix("?") else slot).split('|').list().map(choice => Text(choice))
    slots.push(Slot { choices, is_optional: slot.ends_with("?") })
  }

  // The vocabulary is a constant, so this stops the build and not the page.
  for at, slot in slots {
    later = first_words(slots[at + 1..])
    if slot.is_optional and slot.choices.any(choice => later.has(choice)) {
      panic("an optional word could also be the next one")
    }
  }

  slots
}

// Returns how many of the first words spell the phrase, which is 0 if they don't.
pub fn Pattern.measure(self, words: [Word]) -> Size {
  claim result <= words.size
  claim every size in 1..=words.size { (result == size) == @is_said(words, size) }

  size = fill(@slots, words)
  if size > 0 and fill(@unless, words[size..]) > 0 { 0 } else { size }
}

// Returns how many of the first words fill the slots, which is 0 if they don't.
fn fill(slots: [Slot], words: [Word]) -> Size {
  proved require is_clear(slots)
  claim result == 0 or spells(slots, words, result)
  claim every more in result + 1..=words.size { not spells(slots, words, more) }

  var used = 0
  for at, slot in slots {
    invariant 0 <= used <= words.size
    invariant every size in used..=words.size {
      spells(slots, words, size) == spells(slots[at..], words[used..], size - used)
    }

    invariant every size in 0..used {
      if spells(slots, words, size) {
        every rest in slots[at..] { rest.is_optional }
      }
    }

    if used < words.size and slot.choices.has(words[used].text) {
      used += 1
    } else if not slot.is_optional {
      return 0
    }
  }

  used
}

pub data Phrase<T> { pattern: Pattern, meaning: T }

pub fn phrases<T: Copy>(rows: [(Str, T)]) -> List<Phrase<T>> {
  rows.map(((text, meaning)) => Phrase { pattern: Pattern(text), meaning })
}

pub spec fn has_any<T>(known: [Phrase<T>], words: [Word]) -> Bool {
  any at in 0..words.size { begins_with_any(known, words[at..]) }
}

pub spec fn begins_with_any<T>(known: [Phrase<T>], words: [Word]) -> Bool {
  any phrase in known {
    any size in 1..=words.size { phrase.pattern.is_said(words, size) }
  }
}

// Whether the first `size` words are a phrase with this meaning.
pub spec fn means<T>(known: [Phrase<T>], words: [Word], size: Int, meaning: T) -> Bool {
  any phrase in known {
    phrase.pattern.is_said(words, size) and identical(phrase.meaning, meaning)
  }
}

// Returns the meaning and the size of the longest phrase that the words begin with.
pub fn longest<T: Copy>(known: [Phrase<T>], words: [Word]) -> (T, Size)? {
  claim (result is none) == (every phrase in known { phrase.pattern.measure(words) == 0 })
  claim (result is not none) == begins_with_any(known, words)
  claim if result is some((meaning, size)) { means(known, words, size, meaning) }
  claim if result is some((_, size)) {
    every phrase in known {
      every more in size + 1..=words.size { not phrase.pattern.is_said(words, more) }
    }
  }

  // Of two that are as long, the first wins.
  claim if result is some((meaning, size)) {
    any at in 0..known.size {
      identical(known[at].meaning, meaning)
        and known[at].pattern.measure(words) == size
        and size > 0
        and (every earlier in 0..at { known[earlier].pattern.measure(words) < size })
        and (every other in 0..known.size { known[other].pattern.measure(words) <= size })
    }
  }

  first = (try words.first()).text
  var best: (T, Size)? = none, most = 0
  for at, phrase in known {
    invariant (best is none) == (most == 0) and most >= 0
    invariant if best is some((_, size)) { size == most }
    invariant every tried in 0..at { known[tried].pattern.measure(words) <= most }

    // Every phrase is tried at every word on each keystroke, and nearly all of them stop here.
    if not phrase.pattern.openers.has(first) { continue }
    size = phrase.pattern.measure(words)
    if size > most {
      best = (phrase.meaning, size)
      most = size
    }
  }

  best
}

// Returns the meaning and size of the phrase at `start`. An `opening` one has to begin a sentence.
pub fn phrase_at<T: Copy>(
  usual: [Phrase<T>],
  opening: [Phrase<T>],
  said: [Word],
  start: Size,
) -> (T, Size)? {
  proved require start <= said.size
  claim never panics
  claim if result is some((_, size)) { 0 < size <= said.size - start }

  if longest(opening, said[start..]) is some(found) and opens_sentence(said, start) { return found }
  longest(usual, said[start..])
}
