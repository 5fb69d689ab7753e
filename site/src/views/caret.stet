// Keeps the caret and the dance floor at the same place in the script.
import browser
import ../patter/edits { shared_ending }
import ../state/playback
import ../state/script

pub fn show_line_at_caret() {
  field = document.element("textarea#patter")
  playback.show_line(line_breaks(String.slice(field.value, 0, field.selection_start)))
}

pub fn move_after(before: Str) {
  Window.place_caret("patter", before)
  Window.scroll_into_view("line-{line_breaks(before) + 1}")
  playback.show_line(line_breaks(before))
}

fn line_breaks(text: Str) -> Size { text.bytes.count(byte => byte == '\n') }

pub fn undo() {
  before = copy script.patter
  script.step_back()
  move_to_change(before, script.patter)
}

pub fn redo() {
  before = copy script.patter
  script.step_forward()
  move_to_change(before, script.patter)
}

fn move_to_change(before: Str, after: Str) {
  if before == after { return }
  move_after(after.first_bytes(after.size - shared_ending(before, after)))
}
