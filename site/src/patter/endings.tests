import ../dance/calls { Who }
import ../dance/search { repertoire }
import ./reader { find_cues }
import ./standing { Standing, start }

test "an ending rhymes, and goes below what's written" {
  best = suggest(each("Heads square thru", "Heads square thru\n"))[0]
  expect best.script
    == "Heads square thru\nAllemande left, now quick and deft\nPromenade home where the buffalo roam"
  expect best.lines.map(line => line.beats()) == [8, 16]
}

test "there's no ending for dancers who are home, or stuck" {
  expect suggest(each("", "circle left", "heads star thru\nbend the line")).is_empty()
}

test "a script ends at home only if it can all be danced, and leaves each with their own partner" {
  expect ends_at_home("heads square thru, allemande left, promenade")
  expect not ends_at_home("heads square thru, swing your corner, promenade")
  expect not ends_at_home("bend the line")
  expect not ends_at_home("circle left halfway")
}

test "every verse that the search can ask for reads back as its step, whoever was working" {
  working = each(Who.everybody, Who.heads, Who.sides, Who.centers)
  for step in repertoire {
    for number in 0..5 {
      orders = find_cues(wording.verse(step, working, number)).map(cue => cue.order)
      expect orders is [some(order)] and Standing { ..start, working }.step_for(order) == step
    }
  }
}

test "dancers who are thoroughly scrambled still get home" {
  script = each(
    "heads square thru. sides rollaway. circle to a line. centers square thru 2. heads U-turn back. centers U-turn back",
    "swing your corner. heads square thru 2. heads pass thru. sides star thru. centers circle left 1/4",
  )
  expect suggest(script).first() is some(best) and best.lines.size <= 9
}
