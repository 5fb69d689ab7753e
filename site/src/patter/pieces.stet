// Cuts a line into the pieces that are shown differently.
import ./sheet { Entry, Line }

// A `call` has the position of its mark.
pub type Ink = talk | note | call(Size)

pub data Piece { start: Size, end: Size, ink: Ink }

// A note in the middle of a call cuts its mark in two.
pub fn pieces(line: Line, marks: [Entry]) -> List<Piece> {
  var inks = List.filled(line.text.size, Ink.talk)
  for i, mark in marks { inks[mark.start..mark.end].fill(:call(i)) }
  for (start, end) in line.notes.spans {
    // The spaces around a note go with it, so that no highlight runs up against its brackets.
    (before, after) = (line.text[..start].trim_end(), line.text[end..].trim_start())
    inks[before.size..line.text.size - after.size].fill(:note)
  }

  var found = List<Piece>(), start = 0
  for at, ink in inks {
    if inks.get(at + 1) == ink { continue }
    found.push(Piece { start, end: at + 1, ink })
    start = at + 1
  }

  found
}
