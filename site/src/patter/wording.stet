// Puts steps into a caller's words.
import ../dance/calls { Call, Quarters, Step, Who }

// Returns a title such as "Heads square thru three". Everybody goes unnamed, unless they're taking
// over from some who were `working` alone, or it `must_name` them to end another name's wait.
pub fn title(step: Step, working: Who = :everybody, must_name: Bool = false) -> Text {
  capitalized(
    "{name(step, working, must_name)}{step.call.title}{amount_in_words(step.call, step.quarters)}"
  )
}

fn name(step: Step, working: Who, must_name: Bool) -> Text {
  if step.across_corners { return "girls " }
  match (step.who, step.call) {
    (:heads, :ladies_chain) => "head "
    (:sides, :ladies_chain) => "side "
    (:everybody, _) if must_name or step.call.needs_name() => "everybody "
    (:everybody, _) if working == :everybody or step.call.reach is not (:across | :in_place) => ""
    else => "{step.who.name} "
  }
}

table amount_in_words(call: Call, quarters: Quarters) -> Str {
  :square_thru | 1 => " one hand"
  :square_thru | 2 => " two"
  :square_thru | 3 => " three"
  :square_thru | _ => " four"
  _            | 1 => " a quarter"
  _            | 2 => " halfway"
  _            | 3 => " three quarters"
  _            | _ => ""
}

pub fn capitalized(text: Str) -> Text {
  first = text.first_bytes(1)
  "{first.upper_ascii()}{text[first.size..]}"
}

// Returns a line of patter for a step. Lines with different numbers get different rhymes.
pub fn verse(step: Step, working: Who, number: Size, must_name: Bool = false) -> Text {
  said = title(step, working: working, must_name: must_name)
  line = if step == Step { call: :promenade } { "{said} home" } else { said }
  tags = rhymes(line.cut_last(' ').1 else line)
  if tags.is_empty() { line } else { "{line}{tags[number % tags.size]}" }
}

fn rhymes(last_word: Str) -> List<Text> {
  match last_word.lower_ascii() {
    "thru" | "two" => [
      ", that’s what you do", " like the cowboys do", " with a hole in your shoe",
      " while the sky is blue", " in the mornin’ dew",
    ]
    "three" => [", pretty as can be", " by the redbud tree"]
    "four" => [" and sweep that floor", " and not one more"]
    "chain" => [" like the wind on the plain", " and pray for rain"]
    "trade" => [", you’ve got it made", " in the cottonwood shade"]
    "rollaway" | "halfway" => [" like a bale of hay", " at the close of day"]
    "line" => [", you’re doin’ fine", " like a melon vine"]
    "by" => [" where the corn grows high", " for a pecan pie"]
    "back" => [" down the railroad track", " with a clickety-clack"]
    "corner" => [" like little Jack Horner", ", but you’d better warn her"]
    "twirl" => [", and give it a whirl"]
    "dosado" => [" on your heel and toe", ", and don’t be slow"]
    "right" => [" on a Saturday night", " in the pale moonlight"]
    "left" => [", now quick and deft"]
    "quarter" => [" like you know you oughter"]
    "grand" => [" to the fiddle band", ", go hand over hand"]
    "wave" => [", and y’all behave", ", now bold and brave"]
    "ocean" => [" with an easy motion", " if you take a notion"]
    "run" => [" in the noonday sun", ", now ain’t that fun"]
    "circulate" => [" by the garden gate", ", and don’t be late"]
    "deal" | "wheel" => [" and kick up your heel", " like a rod and reel"]
    "home" => [", no more to roam", " where the buffalo roam"]
    else => []
  }
}
