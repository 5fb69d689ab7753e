import unicode

// A word in lower case, with the bytes of its line that it came from. Punctuation is a word too, so
// that no call is read across it. `mark` says which, but the end of a sentence that has several
// marks is one ".".
pub data Word { text: Text, start: Size, end: Size }

pub fn split(line: Str) -> List<Word> {
  var words = List<Word>(), start = 0, is_in_word = false, hyphens = 0
  for typed in line.chars {
    end = start + "{typed}".size

    // Two or more hyphens together are one dash.
    hyphens = if is_hyphen(typed) { hyphens + 1 } else { 0 }
    letter = if hyphens == 2 { '—' } else { typed }

    is_letter = is_part_of_word(letter) or is_fraction_bar(line.bytes, start)
    if is_letter {
      if not is_in_word { words.push(Word { text: "", start, end }) }
      edit word = words[words.size - 1]
      word.text.push_char(unicode.lower_char(letter))
      word.end = end
    } else if is_stop(mark(letter)) and words.last() is some(last) and is_stop(last.text) {
      words[words.size - 1].text = "."
    } else if not is_gap(letter) {
      words.push(Word { text: mark(letter), start, end })
    }

    is_in_word = is_letter
    start = end
  }

  for edit word in words { word.text = spelled_out(word.text) }
  words
}

fn is_part_of_word(letter: Char) -> Bool {
  unicode.is_letter(letter) or letter is '0'..='9' | '¼' | '½' | '¾'
}

fn is_fraction_bar(line: [u8], at: Int) -> Bool {
  0 < at < line.size - 1 and line[at] == '/' and line[at - 1].is_digit() and line[at + 1].is_digit()
}

fn is_hyphen(letter: Char) -> Bool { letter is '-' | '\u{2010}' | '\u{2011}' }

// A hyphen or a quotation mark only parts words, as in "do-si-do" and "right 'n' left".
fn is_gap(letter: Char) -> Bool {
  is_hyphen(letter) or letter.is_space() or letter is '\u{a0}' | '\'' | '‘' | '’' | '"' | '“' | '”'
}

table mark(letter: Char) -> Str {
  ','                      => ","
  '&'                      => "and"
  '!'                      => "!"
  '#'                      => "#"
  '.' or '?' or ';' or '…' => "."
  ':'                      => ":"
  '‒' or '–' or '—' or '―' => "—"
  '(' or '{'               => "("
  ')' or ']' or '}'        => ")"
  else                     => "*"
}

// The words that `mark` gives: those that end a sentence, and those that only end a clause.
pub const stops: List<Text> = [".", "!"]
pub const pauses: List<Text> = [",", ":", "—", "(", ")", "#", "*"]

pub fn is_stop(text: Str) -> Bool { stops.has(text) }
pub fn is_pause(text: Str) -> Bool { pauses.has(text) }
pub fn is_mark(text: Str) -> Bool { is_stop(text) or is_pause(text) }

// Whether only marks come before `at` in its line or sentence.
pub spec fn is_first_word(said: [Word], at: Int) -> Bool {
  any start in 0..=at {
    (start == 0 or is_stop(said[start - 1].text))
      and every between in start..at { is_pause(said[between].text) }
  }
}

pub fn opens_sentence(said: [Word], at: Size) -> Bool {
  proved require at <= said.size
  claim never panics
  claim result == is_first_word(said, at)

  last = said[..at].last_where(word => not is_pause(word.text)) else return true
  is_stop(last.text)
}

fn spelled_out(word: Str) -> Text {
  match word {
    "1" => "one"
    "2" => "two"
    "3" => "three"
    "4" => "four"
    "5" => "five"
    "6" => "six"
    "7" => "seven"
    "8" => "eight"
    else => word
  }
}
