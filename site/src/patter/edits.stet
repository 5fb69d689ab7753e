// What a keystroke or a paste did to the text.
pub type Edit = adding | removing | replacing

pub fn Edit.between(before: Str, after: Str) -> Edit {
  if only_adds(before, after) { return :adding }
  if only_adds(after, before) { :removing } else { :replacing }
}

// Whether two edits can be undone as one, without skipping words that were there between them.
pub table can_join(first: Edit, second: Edit) -> Bool {
  :adding or :replacing | :adding   => true
  :removing             | :removing => true
  _                     | _         => false
}

fn only_adds(before: Str, after: Str) -> Bool {
  start = before.bytes[..before.size - shared_ending(before, after)]
  before.size <= after.size and after.bytes.starts_with(start)
}

// Returns how many bytes are the same at the end of both.
pub fn shared_ending(one: Str, other: Str) -> Size {
  var shared = 0
  while shared < min(one.size, other.size)
      and one[one.size - 1 - shared] == other[other.size - 1 - shared] {
    shared += 1
  }

  shared
}
