// Finding calls in a line of talk, and the bytes that are marked for each.
import ../helpers/readings { find_cues, marked, only, orders }
import ../helpers/scripts { beats, dancers, outcomes }

test "calls are found in the chatter, however they're spelled" {
  line = "Well now, HEADS pass through and don’t be slow — partner trade & do-si-do!"
  expect marked(line) == ["HEADS pass through", "partner trade", "do-si-do"]
  expect orders(line) == [
    Order { who: :heads, call: :pass_thru },
    Order { call: :partner_trade },
    Order { call: :dosado },
  ]
  expect only("Right ’n’ left thru").call == :right_and_left_thru
  expect only("right & left grand").call == :right_and_left_grand
}

test "talk that only sounds like a call is filler" {
  line = each(
    "",
    "Let it pass. Through the door",
    "My partner, trade him for a mule",
    "Chicken in the bread pan pickin' out dough",
    "The compass through the semicircle left",
    "Heads and sides, left and right",
  )
  expect find_cues(line).is_empty()
}

// A cue that has a name begins at the name.
fn marks(line: Str, cue: Cue, call: Str) -> Bool {
  text = line[cue.start..cue.end]
  if cue.order == only(call) { text == call } else { text.ends_with(call) }
}

test "a name is marked with its call across a stop" {
  expect marked(". pass thru .heads. star thru") == ["pass thru", "heads. star thru"]
}

test "cues are in order and lie on whole characters, in any text" (before: Text, between: Text) {
  line = "{before}. pass thru .{between}. star thru"
  cues = find_cues(line)
  expect cues.any(cue => marks(line, cue, "pass thru"))
  expect cues.last() is some(last) and marks(line, last, "star thru")
  for i in 1..cues.size { expect cues[i - 1].end <= cues[i].start }
}

test "anything but a letter or a digit parts two calls" {
  for code in 32..127 {
    mark = Char(u8(code))
    if mark is 'a'..='z' | 'A'..='Z' | '0'..='9' { continue }
    for first in ["star thru", "circle left 3/4"] {
      expect orders("{first}{mark}pass thru") == [only(first), only("pass thru")]
    }
  }
}

test "calls with only a slash between them are both danced" {
  expect dancers("Heads star thru/pass thru") == [:heads, :centers]
}

test "wherever they fall, hyphens together read as a dash, and one alone as a space" {
  hyphen = each("-", "\u{2010}", "\u{2011}")
  said = "Heads circle left halfway round come on boys do si do square thru 3".split(' ').list()
  for at in 0..=said.size {
    (before, after) = (said[..at].join(" "), said[at..].join(" "))
    for gap in ["", " "] {
      for count in 1..=4 {
        typed = "{before}{gap}{hyphen.repeat(count)}{gap}{after}"
        expect orders(typed) == orders("{before}{if count == 1 { " " } else { "—" }}{after}")
      }
    }
  }
}

test "two hyphens are a dash" {
  expect outcomes("Keep that circle -- left foot up") == []
  expect beats("Forward - and back") == [8]
}

test "everyday chatter is what the claim about plain words is about" {
  line = split("Heads, hurry along folks, pass thru like cowboys")
  claim Pair {
    one: line,
    other: split("Heads, quick, pass thru like cowboys"),
    before: 2,
    after: 5,
  }.differs_plainly()

  claim Pair { one: line, other: line[..8], before: 8, after: 0 }.differs_plainly()
  claim not Pair { one: line, other: line[..7], before: 7, after: 0 }.differs_plainly()
}
