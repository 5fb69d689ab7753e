import ./words { Word }

data Slot { choices: List<Text>, is_optional: Bool }

// The ways to say one phrase. In "circle to? the? left", the words with a "?" may be left out, and
// "thru|through" stands for either word. Any words after "unless" are ones that mustn't come next.
pub type Pattern { openers: List<Text>, slots: List<Slot>, unless: List<Slot> }

pub fn Pattern.new(text: Str) -> Pattern {
  (phrase, unless) = text.cut_text(" unless ")
  slots = parse_slots(phrase)
  required = slots.find_where(slot => not slot.is_optional) else panic("a phrase needs a word")
  openers = slots[..required + 1].flat_map(slot => slot.choices)
  Pattern { openers, slots, unless: unless.map(parse_slots) else [] }
}

fn parse_slots(text: Str) -> List<Slot> {
  var slots = List<Slot>()
  for slot in text.split(' ') {
    choices = (slot.strip_suffix("?") else slot).split('|').list().map(choice => Text(choice))
    slots.push(Slot { choices, is_optional: slot.ends_with("?") })
  }

  slots
}

// Returns how many of the first words spell the phrase, which is 0 if they don't.
pub fn Pattern.measure(self, words: [Word]) -> Size {
  claim result <= words.size

  // Every phrase is tried at every word on each keystroke, and nearly all of them stop here.
  if words.is_empty() or not @openers.has(words[0].text) { return 0 }
  size = fill(@slots, words)
  if size > 0 and fill(@unless, words[size..]) > 0 { 0 } else { size }
}

// Returns how many of the first words fill the slots, which is 0 if they don't.
fn fill(slots: [Slot], words: [Word]) -> Size {
  var used = 0
  for slot in slots {
    if used < words.size and slot.choices.has(words[used].text) {
      used += 1
    } else if not slot.is_optional {
      return 0
    }
  }

  used
}

pub data Phrase<T> { pattern: Pattern, meaning: T }

pub fn phrases<T: Copy>(rows: [(Str, T)]) -> List<Phrase<T>> {
  rows.map(((text, meaning)) => Phrase { pattern: Pattern(text), meaning })
}

// Returns the meaning and the size of the longest phrase that the words begin with.
pub fn longest<T: Copy>(known: [Phrase<T>], words: [Word]) -> (T, Size)? {
  claim (result is none) == (every phrase in known { phrase.pattern.measure(words) == 0 })

  var best: (T, Size)? = none, most = 0
  for phrase in known {
    invariant (best is none) == (most == 0) and most >= 0

    size = phrase.pattern.measure(words)
    if size > most {
      best = (phrase.meaning, size)
      most = size
    }
  }

  best
}
