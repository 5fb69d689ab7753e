// How the script ends up, and the button that looks for a way home.
import icons { Icon }
import ../dance/names { name_of }
import ../patter/sheet { Line, standing_after }
import ../state/playback
import ../state/script
import ./caret
import ./way_home { WayHome }

pub view Summary() {
  var is_searching = false
  live end = standing_after(script.lines)
  live is_lost = @end is some(end) and not end.formation.is_home()

  <section class="paper summary" aria-label="Summary">
    <dl class="totals">
      <div><dt>"Calls"</dt><dd>"{script.timeline.stretches.size}"</dd></div>
      <div><dt>"Beats"</dt><dd>"{script.timeline.beats}"</dd></div>
      <div><dt>"Time"</dt><dd>{duration(script.timeline.beats, playback.tempo)}</dd></div>
    </dl>
    <div class="verdict" role="status">
      if script.stuck_line is some(index) {
        <Stuck index={index} line={script.lines[index]}/>
      } else if @is_lost and @end is some(end) {
        <strong>"Not home yet"</strong>
        <p>"Last formation: {name_of(end.formation)}"</p>
      } else {
        <strong class="success"><Icon name={icons.house}/>"Everybody’s home"</strong>
        <p>"All eight are where they began, with their own partners."</p>
      }
    </div>
    if script.stuck_line is some(index) {
      <button on.click={go_to_refusal(index)}>"Go to line {index + 1}"</button>
    } else {
      <button class="primary" disabled={not @is_lost} on.click={@is_searching = true}>
        <Icon name={icons.compass}/>"Find a way home"
      </button>
    }
  </section>
  if @is_searching { <WayHome on.close={@is_searching = false}/> }
}

view Stuck(index: Size, line: Line) {
  <strong class="danger"><Icon name={icons.octagon_x}/>"Stuck at line {index + 1}"</strong>
  if line.refusal() is some((entry, obstacle)) {
    <p>"“{line.spoken()[entry.start..entry.end]}”: {obstacle.reason}"</p>
  }
}

fn go_to_refusal(index: Size) {
  (entry, _) = script.lines[index].refusal() else return
  above = script.lines[..index].map(line => "{line.text}\n").join("")
  Window.focus("patter")
  caret.move_after(above + script.lines[index].text[..entry.end])
}

fn duration(beats: Int, tempo: Int) -> Text {
  seconds = (beats * 60 + tempo / 2) / tempo
  "{seconds / 60}:{(seconds % 60).zero_pad(2)}"
}
