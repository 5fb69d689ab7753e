import ../dance/calls { Step }
import ../dance/search { ways_home }
import ./sheet { Line, follow, standing_after, waiting_after }
import ./wording

// `script` is the whole script with this ending on it, and `lines` are the ones that it adds.
pub data Ending { script: Text, lines: List<Line> }

pub fn ends_at_home(script: Str) -> Bool {
  standing_after(follow(script)) is some(end) and end.formation.is_home()
}

// The search only proposes. An ending is offered if the script, read afresh with those very words
// on the end, leaves everyone at home.
pub fn suggest(script: Str) -> List<Ending> {
  claim every ending in result { ends_at_home(ending.script) }
  claim every ending in result { ending.script.starts_with(script) }

  end = standing_after(follow(script)) else return []
  drafts = ways_home(end.formation).map(way => draft(script, way))
  drafts.filter(ending => ends_at_home(ending.script))
}

fn draft(script: Str, way: [Step]) -> Ending {
  claim result.script.starts_with(script)

  var whole = Text(script)
  for step in way { whole = with_verse(whole, step) }

  lines = follow(whole)
  Ending { lines: lines[lines.size - way.size..], script: whole }
}

// Returns the script with a rhyming line for one more step.
pub fn with_verse(script: Str, step: Step) -> Text {
  claim result.starts_with(script)

  above = if script.is_empty() or script.ends_with("\n") { Text(script) } else { "{script}\n" }
  lines = follow(above)
  working = standing_after(lines)?.working else :everybody

  // The last of these lines is the empty one that the verse goes on.
  is_name_waiting = waiting_after(lines[..lines.size - 1]) is not none
  above + wording.verse(step, working, lines.size, must_name: is_name_waiting)
}
