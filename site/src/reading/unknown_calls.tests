// Real calls that the page can't follow, which stop the dancers.
import ../helpers/readings { find_cues, is_unknown, marked, only, orders }
import ../helpers/scripts {
  beats, drawn, outcomes, refusal, to_box, to_two_faced, to_waves, underlined,
}
import ./cues { Cue }

test "a real call that the page can't follow is never taken for filler, or for another call" {
  line = each(
    "left swing thru",
    "double pass thru",
    "left square thru",
    "square thru five",
    "square thru eight hands",
    "head boys U-turn back",
    "first couple partner trade",
    "heads flutterwheel",
  )
  expect find_cues(line) == [Cue { start: 0, end: line.size, order: none }]
}

test "a call that the page doesn't know stops the dancers" {
  expect drawn("heads square thru, spin the top") == ["nothing"]
}

test "however a ladies chain is said, it isn't followed to the right or left" {
  name = each("", "two ", "head ", "side two ", "heads, ", "centers ", "four ", "all 4 ")
  chain = "{name}{each("ladies", "girls")} chain"
  expect is_unknown("{chain} to the right") and is_unknown("{chain} to the left")
  expect only("{chain} to the fiddle") == only(chain)
  expect orders("{chain} right and left thru") == [only(chain), only("right and left thru")]
  expect orders("{chain} to the right and left grand") == [only(chain), only("weave the ring")]
}

test "a chain to the right stops the dancers" {
  script = "Head ladies chain to the right"
  expect underlined(script) == [("Head ladies chain to the right", :unknown_call)]
  expect drawn(script) == ["nothing"]
}

const old_time_calls: List<Text> = [
  "separate",
  "split two",
  "split 2",
  "split that couple",
  "split the outside",
  "split the outsides",
  "round one to a line",
  "round two to a line",
  "around 1 to a line",
  "around two to a line",
  "cross trail",
  "cross-trail",
  "allemande right",
  "alamand right",
  "zoom",
  "chain back",
  "chain ’em back",
  "chain them back",
  "right and left back",
  "right ’n’ left back",
  "heads the same",
  "sides the same",
  "heads do the same",
  "sides do the same",
  "circle four",
  "circle up 4",
  "circle half",
  "circle 1/2",
  "circle halfway",
]

test "an old-time call stops the dancers, whatever comes before it" {
  before =
    each("", "hurry ", "star thru, ", "star thru ", "promenade, halfway ", "square thru, 3/4 ")
  for said in old_time_calls {
    line = "{before}{said} folks"
    expect orders(line).last() == some(none) and marked(line).last() == said
    expect is_unknown("Centers, hurry up and {said}")
  }
}

test "separate stops the dancers, but separate ways doesn't" {
  script = "Heads pass thru, separate, round one to a line\nYee haw\nForward and back"
  expect underlined(script) == [("separate", :unknown_call)] and beats(script) == [4, 0, 0]
  expect drawn(script) == ["nothing", "nothing", "nothing"]
  expect outcomes("We go our separate ways, so don't turn back") == []
}

test "sides the same stops the dancers" {
  script = "Heads right and left thru, sides the same"
  expect underlined(script) == [("sides the same", :unknown_call)] and beats(script) == [8]
}

test "circle four stops the dancers, unless it begins a call that the page knows" {
  script = "Heads lead right, circle four, heads break to a line"
  expect underlined(script) == [("circle four", :unknown_call)] and beats(script) == [6]
  known = "Heads lead right, circle four to a line"
  expect drawn(known) == ["B3> G2< / G3> B2< / B4> G1< / G4> B1<"] and beats(known) == [14]
}

test "a circle doesn't take the first word of a call that the page knows" {
  call = each("half sashay", "four ladies chain")
  expect only("Keep that circle {call}") == only(call)
}

test "a call that the page knows keeps its words when back comes after it" {
  call = each(
    "ladies chain",
    "four ladies chain",
    "head ladies chain",
    "boys and girls chain",
    "grand right and left",
  )
  for back in ["back", "’em back", "them back"] {
    expect only("{call} {back}") == only(call)
    expect only("Sides, hurry, {call} {back}") == only("Sides, hurry, {call}")
  }
}

test "a call that only ends like a circulate, a run, a trade or a swing thru stops the dancers" {
  call = each(
    "split circulate",
    "box circulate",
    "half circulate",
    "cross run",
    "centers cross run",
    "left swing thru",
    "couples trade",
    "circulate once and a half",
  )
  expect refusal(each(to_waves, to_two_faced), call) == :unknown_call
}

test "a left-hand wave stops the dancers" {
  call = "{each("step", "dosado")} to a left-hand wave"
  script = "{to_box}, {call}"
  expect underlined(script) == [(call, :unknown_call)] and drawn(script) == ["nothing"]
}
