import ../patter/sheet { Line, Outcome }

// A line's words, with each call marked. `dancing` is the position of the one that's under way.
pub view MarkedLine(line: Line, dancing: Size? = none) {
  for i, entry in line.entries key i {
    {line.text[(if i == 0 { 0 } else { line.entries[i - 1].end })..entry.start]}
    <mark class={tone(entry.outcome)} class.dancing={dancing == i}>
      {line.text[entry.start..entry.end]}
    </mark>
  }
  {line.text[(line.entries.last()?.end else 0)..]}
}

table tone(outcome: Outcome) -> Literal {
  :danced(_)  => "danced"
  :refused(_) => "refused"
  :unreached  => "unreached"
}
