import ../patter/endings { Ending, suggest }
import ../state/playback
import ../state/script
import ./broad_dialog { BroadDialog }
import ./dancers { Diagram }
import ./marked_line { MarkedLine }

// The endings follow the script, so one can never be put on a script that it wasn't found for.
pub view WayHome(on.close) {
  live found = suggest(script.patter)

  fn accept(ending: Ending) {
    on.close()
    script.write(ending.script)
    playback.play_lines(script.lines.size - ending.lines.size, script.lines.size - 1)
  }

  <BroadDialog
    title="Ways home"
    subtitle="Each one brings all eight back to their own spots and partners."
    on.close={on.close()}
  >
    if @found.is_empty() {
      <p class="empty">"There’s no ending to add to this script."</p>
    }
    <div class="endings">
      for i, ending in @found key i {
        <Offer number={i + 1} ending={ending} on.accept={accept(ending)}/>
      }
    </div>
  </BroadDialog>
}

view Offer(number: Int, ending: Ending, on.accept) {
  <article id="ending-{number}" class="ending">
    <h3>
      "{ending.lines.size.with_noun("call", "calls")}, {ending.lines.sum(line => line.beats())} beats"
    </h3>
    <ol>
      for i, line in ending.lines key i {
        <li>
          <p><MarkedLine line={line}/></p>
          if line.after is some(after) { <Diagram formation={after.formation}/> }
        </li>
      }
    </ol>
    <button class.primary={number == 1} autofocus={number == 1} on.click={on.accept()}>
      "Use ending {number}"
    </button>
  </article>
}
