import ../patter/pieces { pieces }
import ../patter/sheet { Entry, Line, Outcome }

// A line's words, with each call marked and each note gray. `dancing` is the position of the one
// that's under way. `name` comes after the calls, and takes one on a later line.
pub view MarkedLine(line: Line, name: Entry? = none, dancing: Size? = none) {
  marks = if name is some(early) { line.entries + [early] } else { line.entries }

  for position, piece in pieces(line, marks) key position {
    words = line.text[piece.start..piece.end]
    match piece.ink {
      :talk => "{words}"
      :note => <span class="note">{words}</span>
      :call(i) => <mark class={tone(marks[i].outcome)} class.dancing={dancing == i}>{words}</mark>
    }
  }
}

table tone(outcome: Outcome) -> Literal {
  :danced(_)  => "danced"
  :refused(_) => "refused"
  :unreached  => "unreached"
}
