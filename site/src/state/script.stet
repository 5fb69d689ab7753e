// The saved scripts, the one that's open, and what comes of it.
import storage
import extra/undo { History }
import ../motion/timeline { Timeline }
import ../patter/edits { Edit, can_join }
import ../patter/sheet { follow }
import ../patter/shelf { Script, Shelf }
import ./playback

// Typing with no longer a pause than this is undone all at once.
const typing_pause = 1s

live shelf = storage.slot("scripts", Shelf(), area: :unsent, on.outside_change: check_history())

// Each tab has its own script open, and a new tab starts with the one that was opened last.
var open_id = Storage.get(:local, "last-opened")?.to_int() else 0
var history = History<Text>.new(max_steps: 200)
var last_typed: (Moment, Edit)? = none

// The script's id and the words that the history leads up to.
var last_written: (Int, Text)? = none

pub live all = @shelf.value.scripts
pub live current = @shelf.value.find(@open_id)
pub live patter = @current.patter
pub live lines = follow(@patter)
pub live early_names = sheet.early_names(@lines)
pub live timeline = Timeline(@lines)
pub live stuck_line = @lines.find_where(line => line.has_refusal())
pub live can_undo = @history.can_undo()
pub live can_redo = @history.can_redo()

// Creating, deleting and restoring a script all end here.
pub fn open(id: Int) {
  @open_id = id
  _ = Storage.set(:local, "last-opened", "{id}")
  check_history()
  playback.show_line(0)
}

pub fn create() { open(@shelf.change(it => it.add("", ""))) }

pub fn delete() {
  id = @current.id
  @shelf.change(it => it.remove(id))
  open(@current.id)
}

pub fn restore(deleted: Script) {
  save(deleted)
  open(deleted.id)
}

pub fn rename(title: Str) { save(Script { ..@current, title }) }

// Makes a change that's undone by itself.
pub fn write(text: Str) {
  @history.record(@patter)
  set_patter(text)
}

pub fn type_in(text: Str) {
  now = Clock.now()
  change = Edit.between(@patter, text)
  is_same_burst =
    @last_typed is some((then, last)) and now - then <= typing_pause and can_join(last, change)
  if is_same_burst { set_patter(text) } else { write(text) }
  @last_typed = (now, change)
}

pub fn undo() {
  var text = copy @patter
  if @history.undo(edit text) { set_patter(text) }
}

pub fn redo() {
  var text = copy @patter
  if @history.redo(edit text) { set_patter(text) }
}

fn set_patter(text: Str) {
  @last_typed = none
  @last_written = (@current.id, Text(text))
  save(Script { ..@current, patter: text })
}

fn save(changed: Script) { @shelf.change(it => it.save(changed)) }

// Undo mustn't write over another script, or over another tab's work.
fn check_history() {
  if @last_written == some((@current.id, @patter)) { return }
  @history.clear()
  @last_typed = none
}
