// The editor is one textarea with clear text, laid over rows that wrap just as it does. The rows
// show the words with their marks, and typing, selecting and pasting stay the browser's own.
import icons { Icon }
import ../dance/names { name_of }
import ../patter/sheet { Entry, Line }
import ../patter/wording
import ../state/playback
import ../state/script
import ./caret { show_line_at_caret }
import ./dancers { Diagram }
import ./marked_line { MarkedLine }
import ./undoing { guard_patter, is_browser_undo }

pub view Editor() {
  <p class="headings" aria-hidden="true">
    <span>"Patter"</span><span>"Beats"</span><span>"Formation"</span>
  </p>
  <div class="editor">
    <textarea
      id="patter"
      aria-label="Patter"
      spellcheck="false"
      placeholder="Heads pass thru, that’s what you do…"
      value={script.patter}
      on.beforeinput={guard_patter(event)}
      on.input={if not is_browser_undo(event) { type_in(value) }}
      on.mouseup={show_line_at_caret()}
      on.keyup={show_line_at_caret()}
    ></textarea>
    <ol>
      for index, line in script.lines key index {
        <Row index={index} line={line} name={script.early_names[index]}/>
      }
    </ol>
  </div>
}

fn type_in(text: Str) {
  script.type_in(text)
  show_line_at_caret()

  // The browser scrolled to the caret before a new line had a row, so that may be out of sight.
  Window.scroll_into_view("line-{playback.line + 1}")
}

view Row(index: Size, line: Line, name: Entry?) {
  live dancing = if playback.is_playing and playback.stretch is some(now) and now.line == index {
    some(now.entry)
  } else {
    none
  }

  <li
    id="line-{index + 1}"
    class="line"
    aria-current={playback.line == index}
    class.stuck={line.has_refusal()}
  >
    <span class="line-number" aria-hidden="true">"{index + 1}"</span>
    <div class="verse">
      <p class="words" aria-hidden="true">
        <MarkedLine line={line} name={name} dancing={@dancing}/>
      </p>
      <p class="gloss">{gloss(line)}</p>
    </div>
    <p class="beats">
      if line.beats() > 0 {
        <b>"{line.beats()}"</b>
        <span class="sr-only">" beats, making "</span>
        <small>"{script.timeline.line_ends[index]}"</small>
      }
    </p>
    <div class="picture">
      if line.after is some(after) {
        <button
          class="plain"
          aria-label="Line {index + 1}: {name_of(after.formation)}"
          data-tip={name_of(after.formation)}
          on.click={playback.play_lines(index, index)}
        >
          <Diagram formation={after.formation}/>
        </button>
      } else if line.has_refusal() {
        <Icon name={icons.octagon_x}/>
      }
    </div>
  </li>
}

// Says how a line was understood, or why it can't be danced.
fn gloss(line: Line) -> Text {
  if line.refusal() is some((_, obstacle)) { return obstacle.reason }
  line.performances().map(done => wording.title(done.step)).join(" · ")
}
