// Every word that means something to the dancers. Any other word is filler.
// A digit is spelled out before it gets here, so "four" also stands for "4".
import ../dance/calls { Call, Quarters, Who }
import ./pattern { Pattern, Phrase, phrases }
import ./words { pauses, stops }

part vocabulary/calls, vocabulary/names, vocabulary/amounts

const pause = pauses.join("|")
const half = "half|1/2|½"
const to_a_line = "one|two to a line"

// When the boys, girls or ends begin a line or a sentence, one of these marks after them makes no
// difference. So there, each name or call that begins with them can be written with it too.
const hail = ",|:|—|!"

fn all_meaning<T: Copy>(meaning: T, texts: [Text]) -> List<Phrase<T>> {
  texts.map(text => Phrase { pattern: Pattern(text), meaning })
}

fn followed_by(texts: [Text], words: Str) -> List<Text> { texts.map(text => "{text} {words}") }
