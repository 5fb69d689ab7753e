// Keeps the caret and the dance floor at the same place in the script.
import browser
import ../patter/edits { shared_ending }
import ../state/playback
import ../state/script

pub fn show_line_at_caret() {
  field = document.element("textarea#patter")
  playback.show_line(line_breaks(String.slice(field.value, 0, field.selection_start)))
}

pub fn move_after(before: Str) {
  Window.place_caret("patter", before)
  Window.scroll_into_view("line-{line_breaks(before) + 1}")
  playback.show_line(line_breaks(before))
}

fn line_breaks(text: Str) -> Size { text.bytes.count(byte => byte == '\n') }

pub fn undo() {
  before = copy script.patter
  script.step_back()
  move_to_change(before, script.patter)
}

pub fn redo() {
  before = copy script.patter
  script.step_forward()
  move_to_change(before, script.patter)
}

// The title keeps these keys for its own typing.
pub fn undo_by_key(event: KeyEvent) {
  if not (event.ctrl or event.meta) or event.alt or is_in_title() or has_dialog() { return }
  match event.key.lower_ascii() {
    "z" if not event.shift => undo()
    "z" | "y" => redo()
    else => return
  }

  event.prevent_default()
}

pub fn is_in_title() -> Bool { document.active_element?.id == "title" }

fn has_dialog() -> Bool { document.query_selector("dialog[open]") is not none }

// The browser has one history for all the page's fields, and goes back through it wherever the
// focus is. It doesn't know which script is open, or about lines that the page has added.
pub fn is_browser_undo(event: TextEvent) -> Bool {
  event.input_type is "historyUndo" | "historyRedo"
}

fn move_to_change(before: Str, after: Str) {
  if before == after { return }
  move_after(after.first_bytes(after.size - shared_ending(before, after)))
}
