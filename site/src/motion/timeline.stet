// Lays a script's calls end to end, in beats.
import ../dance/perform { Performance }
import ../patter/sheet { Line, beats_in, follow }

// The call that's danced from beat `start`, and where it is in the script.
pub data Stretch { line: Size, entry: Size, start: Int, done: Performance }

pub fn Stretch.end(self) -> Int { @start + @done.beats }

pub fn Stretch.progress(self, beat: F64) -> F64 { (beat - F64(@start)) / F64(@done.beats) }

// `line_ends` has the number of beats up to the end of each line.
pub data Timeline { stretches: List<Stretch>, line_ends: List<Int>, beats: Int }

pub fn Timeline.new(lines: [Line]) -> Timeline {
  claim result.beats == beats_in(lines) and result.line_ends.size == lines.size
  claim every i in 0..lines.size { result.line_ends[i] == beats_in(lines[..i + 1]) }
  claim every stretch in result.stretches { stretch.is_from(lines) }
  claim result.stretches.size
    == lines.sum(line => line.entries.count(it => it.outcome is :danced(_)))

  var stretches = List<Stretch>(), line_ends = List<Int>(), beats = 0
  for index, line in lines {
    for position, entry in line.entries {
      invariant beats == beats_before(lines, index, position)

      :danced(done) = entry.outcome else continue
      stretches.push(Stretch { line: index, entry: position, start: beats, done })
      beats += done.beats
    }

    line_ends.push(beats)
  }

  Timeline { stretches, line_ends, beats }
}

// Whether this call is danced in these lines, and starts as soon as those before it are over.
spec fn Stretch.is_from(self, lines: [Line]) -> Bool {
  @line < lines.size
    and @entry < lines[@line].entries.size
    and lines[@line].entries[@entry].outcome is :danced(done)
    and identical(done, @done)
    and @start == beats_before(lines, @line, @entry)
}

spec fn beats_before(lines: [Line], line: Int, entry: Int) -> Int {
  require 0 <= line < lines.size and 0 <= entry <= lines[line].entries.size

  beats_in(lines[..line]) + lines[line].entries[..entry].sum(it => it.beats())
}

// Returns the call that's under way, or that has just ended.
pub fn Timeline.at(self, beat: F64) -> Stretch? {
  claim if result is some(found) {
    any stretch in @stretches { identical(stretch, found) }
  }

  @stretches.first_where(stretch => F64(stretch.start) < beat <= F64(stretch.end()))
}

// Wherever a script has a refused call, the dance floor and the count of beats stop just before it.
pub proof fn stops_at_a_refusal(
  script: Str,
  lines: List<Line>,
  timeline: Timeline,
  line: Size,
  entry: Size,
) {
  require identical(lines, follow(script)) and identical(timeline, Timeline(lines))
  require line < lines.size and entry < lines[line].entries.size
  require lines[line].entries[entry].outcome is :refused(_)

  claim every stretch in timeline.stretches {
    stretch.line < line or (stretch.line == line and stretch.entry < entry)
  }

  claim timeline.beats == beats_before(lines, line, entry)
  claim every below in line..lines.size { timeline.line_ends[below] == timeline.beats }

  prove every later in line + 1..lines.size { lines[later].is_unreached() }
  prove lines[line].entries[entry..].sum(it => it.beats()) == 0
  prove every below in line..lines.size {
    beats_in(lines[..below + 1]) == beats_in(lines[..line + 1])
  } by {
    unreached_lines_take_no_beats(lines, line + 1, below + 1)
  }

  unreached_lines_take_no_beats(lines, line + 1, lines.size)
}

proof fn unreached_lines_take_no_beats(lines: [Line], from: Int, to: Int) {
  require 0 <= from <= to <= lines.size
  require every i in from..to { lines[i].is_unreached() }
  claim beats_in(lines[..to]) == beats_in(lines[..from])

  if from < to { unreached_lines_take_no_beats(lines, from, to - 1) }
}
