// Keeps the caret and the dance floor at the same place in the script.
import browser
import ../state/playback

pub fn show_line_at_caret() {
  field = document.element("textarea#patter")
  playback.show_line(line_breaks(String.slice(field.value, 0, field.selection_start)))
}

pub fn move_after(before: Str) {
  Window.place_caret("patter", before)
  Window.scroll_into_view("line-{line_breaks(before) + 1}")
  playback.show_line(line_breaks(before))
}

fn line_breaks(text: Str) -> Size { text.bytes.count(byte => byte == '\n') }
