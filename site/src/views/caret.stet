// Makes the dance floor follow the caret.
import browser
import ../state/playback

pub fn show_line_at_caret() {
  field = document.element("textarea#patter")
  before = String.slice(field.value, 0, field.selection_start)
  playback.show_line(before.bytes.count(byte => byte == '\n'))
}
