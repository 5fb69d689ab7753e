import ../patter/sheet { Entry, Line, Outcome }

// A line's words, with each call marked. `dancing` is the position of the one that's under way.
// `name` comes after the calls, and takes one on a later line.
pub view MarkedLine(line: Line, name: Entry? = none, dancing: Size? = none) {
  marks = if name is some(early) { line.entries + [early] } else { line.entries }

  for i, entry in marks key i {
    {line.text[(if i == 0 { 0 } else { marks[i - 1].end })..entry.start]}
    <mark class={tone(entry.outcome)} class.dancing={dancing == i}>
      {line.text[entry.start..entry.end]}
    </mark>
  }
  {line.text[(marks.last()?.end else 0)..]}
}

table tone(outcome: Outcome) -> Literal {
  :danced(_)  => "danced"
  :refused(_) => "refused"
  :unreached  => "unreached"
}
