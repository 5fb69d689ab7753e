import ../dance/formation { home }
import ../patter/call_book { possible_steps }
import ../patter/sheet { standing_after }
import ../patter/wording

test "a beat belongs to the call that it ends, and there's none past a refused call" {
  timeline =
    Timeline(follow("Heads pass thru\nYee haw\nPartner trade, spin the top, rollaway\nRollaway"))
  expect timeline.line_ends == [4, 4, 8, 8] and timeline.beats == 8
  expect [0.0, 0.25, 4.0, 4.25, 8.0, 8.25].map(beat => timeline.at(beat)?.line)
    == [none, 0, 0, 2, 2, none]
}

// Each pick chooses a call that can be danced, and whether it ends its line.
fn script_from(picks: [(u8, Bool)]) -> Text {
  var script = ""
  for (pick, ends_line) in picks {
    steps = possible_steps(standing_after(follow(script)) else panic("each call was possible"))
    script.add(wording.title(steps[pick % steps.size], must_name: true))
    script.add(if ends_line { "\n" } else { ", " })
  }

  script
}

test "the floor never jumps between calls, and ends each line as its picture does" (
  picks: [(u8, Bool); 8],
) {
  lines = follow(script_from(picks))
  timeline = Timeline(lines)
  expect timeline.stretches.size == picks.size
  var now = home, beat = 0
  for stretch in timeline.stretches {
    expect stretch.done.before == now and stretch.start == beat
    now = stretch.done.after
    beat = stretch.end()
  }

  for i, line in lines {
    shown = timeline.at(F64(timeline.line_ends[i]))?.done.after else home
    expect line.after?.formation == shown
  }
}
