import ../dance/calls { Step }
import ../patter/call_book { possible_steps }
import ../patter/endings { with_verse }
import ../patter/sheet { standing_after }
import ../patter/wording
import ../state/playback
import ../state/script

pub view NextCalls() {
  <footer class="next-calls" tabindex="-1">
    <h2>"What can they do next?"</h2>
    if standing_after(script.lines) is some(end) {
      <div class="choices">
        for step in possible_steps(end) key wording.title(step) {
          <button class="small" on.click={add(step)}>{wording.title(step)}</button>
        }
      </div>
    } else {
      <p class="muted">"Nothing, until the underlined call is mended."</p>
    }
  </footer>
}

fn add(step: Step) {
  script.write(with_verse(script.patter, step))
  playback.play_lines(script.lines.size - 1, script.lines.size - 1)
}
