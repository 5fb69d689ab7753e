// Undo and Redo: the buttons, the keys, and the guards against the browser's own.
//
// The browser has one history for all the page's fields, and goes back through it wherever the
// focus is. It doesn't know which script is open, or about lines that the page has added. So the
// patter has the page's own history, and the browser's is only for the title while it's typed in.
import browser
import icons { Icon }
import ../patter/edits { shared_ending }
import ../state/script
import ./caret

pub view UndoButtons() {
  <button
    class="ghost icon"
    aria-label="Undo typing"
    data-tip="Undo"
    disabled={not script.can_undo}
    on.click={undo()}
  >
    <Icon name={icons.undo_2}/>
  </button>
  <button
    class="ghost icon"
    aria-label="Redo typing"
    data-tip="Redo"
    disabled={not script.can_redo}
    on.click={redo()}
  >
    <Icon name={icons.redo_2}/>
  </button>
}

// The title keeps these keys for its own typing.
pub fn undo_by_key(event: KeyEvent) {
  if not (event.ctrl or event.meta) or event.alt or is_in_title() or has_dialog() { return }
  match event.key.lower_ascii() {
    "z" if not event.shift => undo()
    "z" | "y" => redo()
    else => return
  }

  event.prevent_default()
}

// The browser's menu and keys ask first, by a `beforeinput` event. Refusing that leaves the words
// and the caret as they were.
pub fn guard_patter(event: TextEvent) {
  if is_browser_undo(event) { event.prevent_default() }
}

// The title may be undone only from inside it, and not from the patter or from behind a dialog.
pub fn guard_title(event: TextEvent) {
  if is_browser_undo(event) and not is_in_title() { event.prevent_default() }
}

// An extension's `execCommand("undo")` doesn't ask first, so the patter checks each `input` event
// too. If it ignores one, the field is given the script's words again.
pub fn is_browser_undo(event: TextEvent) -> Bool {
  event.input_type is "historyUndo" | "historyRedo"
}

fn undo() {
  before = copy script.patter
  script.undo()
  move_to_change(before, script.patter)
}

fn redo() {
  before = copy script.patter
  script.redo()
  move_to_change(before, script.patter)
}

fn move_to_change(before: Str, after: Str) {
  if before == after { return }
  caret.move_after(after.first_bytes(after.size - shared_ending(before, after)))
}

fn is_in_title() -> Bool { document.active_element?.id == "title" }

fn has_dialog() -> Bool { document.query_selector("dialog[open]") is not none }
