// Lays a script's calls end to end, in beats.
import ../dance/perform { Performance }
import ../patter/sheet { Line }

// The call that's danced from beat `start`, and where it is in the script.
pub data Stretch { line: Size, entry: Size, start: Int, done: Performance }

pub fn Stretch.end(self) -> Int { @start + @done.beats }

pub fn Stretch.progress(self, beat: F64) -> F64 { (beat - F64(@start)) / F64(@done.beats) }

// `line_ends` has the number of beats up to the end of each line.
pub data Timeline { stretches: List<Stretch>, line_ends: List<Int>, beats: Int }

pub fn Timeline.new(lines: [Line]) -> Timeline {
  var stretches = List<Stretch>(), line_ends = List<Int>(), beats = 0
  for index, line in lines {
    for position, entry in line.entries {
      :danced(done) = entry.outcome else continue
      stretches.push(Stretch { line: index, entry: position, start: beats, done })
      beats += done.beats
    }

    line_ends.push(beats)
  }

  Timeline { stretches, line_ends, beats }
}

// Returns the call that's under way, or that has just ended.
pub fn Timeline.at(self, beat: F64) -> Stretch? {
  @stretches.first_where(stretch => F64(stretch.start) < beat <= F64(stretch.end()))
}
