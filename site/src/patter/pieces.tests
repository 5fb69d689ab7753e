import ./sheet { follow }

// Writes a line with <> around each piece of a call, and () around each note.
fn shown(script: Str) -> Text {
  line = follow(script)[0]
  pieces(line, line.entries)
    .map(piece => {
      words = line.text[piece.start..piece.end]
      match piece.ink {
        :talk => "{words}"
        :note => "({words})"
        :call(i) => "{i}<{words}>"
      }
    })
    .join("")
}

test shown {
  ""                               => ""
  "Now dosado, rollaway"           => "Now 0<dosado>, 1<rollaway>"
  "Square thru [é] [🎻] three, go" => "0<Square thru>( [é] [🎻] )0<three>, go"
  "[a]Pass[b]thru[dosado"          => "([a])0<Pass>([b])0<thru>([dosado)"
  "Dosado] [] rollaway"            => "0<Dosado>]( [] )1<rollaway>"
}
