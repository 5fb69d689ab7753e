// No claim says that an ending is always found, so this asks for one from everywhere. It's slow.
import ../dance/formation { Formation }
import ../dance/perform { perform }
import ../helpers/reachable { ways_to_each_likeness }
import ./endings { Ending, suggest }
import ./sheet { follow, standing_after }
import ./wording

// Dances what an ending shows, without reading any words.
fn dances_home(from: Formation, ending: Ending) -> Bool {
  var now = from
  for line in ending.lines {
    [shown] = line.performances() else return false
    now = (perform(now, shown.step) catch _ { return false }).after
    if line.after?.formation != now { return false }
  }

  now.is_home()
}

fn has_short_endings(script: Str, end: Formation) -> Bool {
  endings = suggest(script)
  sizes = endings.map(ending => ending.lines.size)
  standing_after(follow(script))?.formation == end
    and 1 <= endings.size <= 3
    and sizes == sizes.sorted()
    and sizes[0] <= 9
    and endings.all(ending => dances_home(end, ending))
}

test "there's an ending of nine calls at most, from every kind of formation but home" {
  set_time_limit(10m)
  for (steps, end) in ways_to_each_likeness() {
    script = steps.map(step => wording.title(step, must_name: true)).join("\n")
    expect end.is_home() or has_short_endings(script, end)
  }
}

test "there's an ending from a square that has only been turned" {
  script = "Circle left {each("a quarter", "halfway", "three quarters")}"
  expect suggest(script).first()?.script == "{script}\nPromenade home, no more to roam"
}
