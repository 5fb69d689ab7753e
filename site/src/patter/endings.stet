import ../dance/calls { Step }
import ../dance/search { ways_home }
import ./notes { with_note_closed }
import ./sheet { Line, follow, standing_after, waiting_after }
import ./wording

// `script` is the whole script with this ending on it, and `lines` are the ones that it adds.
pub data Ending { script: Text, lines: List<Line> }

pub fn ends_at_home(script: Str) -> Bool {
  standing_after(follow(script)) is some(end) and end.formation.is_home()
}

// An ending's lines are all the words that it puts below the script, as they'll be danced there.
spec fn Ending.shows_what_it_adds(self, script: Str) -> Bool {
  danced = follow(@script)
  @script == with_fresh_line(script) + @lines.map(line => line.text.bytes).join("\n")
    and 1 <= @lines.size <= danced.size
    and identical(@lines[..], danced[danced.size - @lines.size..])
}

// The search only proposes. An ending is offered if the script, read afresh with those very words
// on the end, leaves everyone at home.
pub fn suggest(script: Str) -> List<Ending> {
  claim every ending in result { ends_at_home(ending.script) }
  claim every ending in result { ending.script.starts_with(script) }
  claim every ending in result { ending.shows_what_it_adds(script) }

  // The last picture that the dialog shows is of home.
  claim every ending in result {
    ending.lines.last()?.after is some(last) and last.formation.is_home()
  }

  end = standing_after(follow(script)) else return []
  drafts = ways_home(end.formation).map(way => draft(script, way))
  drafts.filter(ending => ends_at_home(ending.script))
}

fn draft(script: Str, way: [Step]) -> Ending {
  claim result.script.starts_with(script)
  claim result.shows_what_it_adds(script)

  above = with_fresh_line(script)
  var whole = above
  for step in way { whole = with_verse(whole, step) }

  first = above.split('\n').list().size - 1
  lines = follow(whole)

  // `above` ends at a line break, so the lines from `first` on are just the added words.
  spec added = whole.bytes[above.size..]
  prove whole == above + added
  prove lines[first..].map(line => line.text.bytes) == added.parts('\n')
  Ending { lines: lines[first..], script: whole }
}

// Returns the script with an empty last line to write on, outside any note.
fn with_fresh_line(script: Str) -> Text {
  closed = with_note_closed(script)
  if closed.is_empty() or closed.ends_with("\n") { closed } else { "{closed}\n" }
}

// Returns the script with a rhyming line for one more step.
pub fn with_verse(script: Str, step: Step) -> Text {
  claim result.starts_with(script)

  above = with_fresh_line(script)
  lines = follow(above)
  working = standing_after(lines)?.working else :everybody

  // The last of these lines is the empty one that the verse goes on.
  is_name_waiting = waiting_after(lines[..lines.size - 1]) is not none
  above + wording.verse(step, working, lines.size, must_name: is_name_waiting)
}
