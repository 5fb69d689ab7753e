// Finds the notes that a caller writes in square brackets.

// `spans` has the bytes of each note on a line, with its brackets. `spoken` is the line with a
// space for each of those bytes, so its words stay where they were typed. The last note `is_open`
// if it goes on past the end of the line.
pub data Notes { spans: List<(Size, Size)>, spoken: Text, is_open: Bool }

// A line `starts_open` if the one above it ended inside a note.
pub fn Notes.new(line: Str, starts_open: Bool) -> Notes {
  claim result.describes(line, starts_open)

  var spans = List<(Size, Size)>(), spoken = List<u8>()
  var opened_at: Size? = if starts_open { 0 } else { none }
  for at, byte in line.bytes {
    invariant (opened_at is not none) == is_open_at(line, at, starts_open)
    invariant spoken.size == at and (opened_at else at) <= at
    invariant every (_, end) in spans { end <= at }
    invariant every done in 0..at {
      spoken[done] == (if is_noted(line, done, starts_open) { ' ' } else { line[done] })
        and is_noted(line, done, starts_open)
          == (done >= (opened_at else at) or covers(spans, done))
    }

    if byte == '[' and opened_at is none { opened_at = at }
    spoken.push(if opened_at is none { byte } else { ' ' })
    if byte == ']' and opened_at is some(start) {
      spans.push((start, at + 1))
      opened_at = none
    }
  }

  if opened_at is some(start) { spans.push((start, line.size)) }
  Notes {
    spans,
    spoken: spoken.utf8() else panic("a note holds whole characters"),
    is_open: opened_at is not none,
  }
}

// Returns the script with a "]" on the end if it needs one, so that what's added isn't in a note.
pub fn with_note_closed(script: Str) -> Text {
  claim result == if is_open_at(script, script.size, false) { "{script}]" } else { Text(script) }
  claim not is_open_at(result, result.size, false)

  last_bracket = script.bytes.last_where(byte => byte is '[' | ']')
  if last_bracket == '[' { "{script}]" } else { Text(script) }
}

// Every byte of a note is blanked and has a span, and no other byte is or does.
pub spec fn Notes.describes(self, line: Str, starts_open: Bool) -> Bool {
  @is_open == is_open_at(line, line.size, starts_open)
    and @spoken.size == line.size
    and every at in 0..line.size {
      @spoken[at] == (if is_noted(line, at, starts_open) { ' ' } else { line[at] })
        and is_noted(line, at, starts_open) == covers(@spans, at)
    }
}

spec fn covers(spans: [(Size, Size)], at: Int) -> Bool {
  any (start, end) in spans { start <= at < end }
}

spec fn is_noted(line: Str, at: Int, starts_open: Bool) -> Bool {
  line[at] == '[' or is_open_at(line, at, starts_open)
}

// Whether a note began before `at`, and no "]" has come since.
spec fn is_open_at(text: Str, at: Int, starts_open: Bool) -> Bool {
  (starts_open and every between in 0..at { text[between] != ']' }) or any start in 0..at {
    text[start] == '[' and every between in start..at { text[between] != ']' }
  }
}
