// Every word that means something to the dancers. Any other word is filler.
// A digit is spelled out before it gets here, so "four" also stands for "4".
import ../dance/calls { Call, Quarters, Who }
import ./pattern { Pattern, Phrase, phrases }

part vocabulary/calls, vocabulary/names, vocabulary/amounts

const pause = ",|:|—|(|)|#|*"
const half = "half|1/2|½"

const to_a_line = "one|two to a line"

fn naming(who: Who?, names: [Text]) -> List<Phrase<Who?>> {
  names.map(name => Phrase { pattern: Pattern(name), meaning: who })
}

fn followed_by(names: [Text], words: Str) -> List<Text> { names.map(name => "{name} {words}") }

// When the boys, girls or ends begin a line or a sentence, one of these marks after them makes no
// difference. So there, each name or call that begins with them can be written with it too.
const hail = ",|:|—|!"
