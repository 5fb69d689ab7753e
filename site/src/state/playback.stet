// Which moment of the script the dance floor shows.
import ./script

// The floor rests at the end of the line that's being edited, until it's played or scrubbed.
type Position = after_line(Size) | at_beat(F64)

var position = Position.after_line(0)

// While the dancers are moving, this is the line at whose end they'll stop.
var goal: Size? = none

pub var tempo = 126

pub live is_playing = @goal is not none

pub live beat = match @position {
  :after_line(index) => end_of(index)
  :at_beat(reached) => min(reached, F64(script.timeline.beats))
}

pub live stretch = script.timeline.at(@beat)

pub live line = match @position {
  :after_line(index) => min(index, script.lines.size - 1)
  :at_beat(_) => @stretch?.line else 0
}

fn end_of(index: Size) -> F64 {
  F64(script.timeline.line_ends.get(index) else script.timeline.beats)
}

pub fn show_line(index: Size) {
  @goal = none
  @position = :after_line(index)
}

pub fn seek(to: F64) {
  @goal = none
  @position = :at_beat(to)
}

pub fn play_lines(first: Size, last: Size) {
  start = end_of(first) - F64(script.lines[first].beats())
  if start == end_of(last) { return show_line(last) }
  @position = :at_beat(start)
  @goal = last
}

pub fn play_or_pause() {
  if @is_playing { return seek(@beat) }
  @position = :at_beat(if @beat < F64(script.timeline.beats) { @beat } else { 0.0 })
  @goal = script.stuck_line else (script.lines.size - 1)
}

pub fn set_tempo(beats_a_minute: Int) { @tempo = beats_a_minute }

task dance {
  run while @is_playing

  var last_frame = await Window.next_frame()
  loop {
    now = await Window.next_frame()

    // A hidden tab gets no frames, and the dancers shouldn't leap ahead when it comes back.
    advance(min(now - last_frame, 250.0) / 60_000.0 * F64(@tempo))
    last_frame = now
  }
}

fn advance(beats: F64) {
  last = @goal else return
  if @beat + beats >= end_of(last) { show_line(last) } else { @position = :at_beat(@beat + beats) }
}

task keep_line_in_view {
  run while @is_playing
  restart on @line

  if @stretch is some(now) and @beat < F64(now.end()) {
    Window.scroll_into_view("line-{@line + 1}")
  }
}
