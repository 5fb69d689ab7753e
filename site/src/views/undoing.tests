import test_tabs { BrowserTab, css, open_tab, wait }
import ../patter/samples { Sample }

with test_tabs

// The simulated browser has no Undo of its own, and asking for a size moves a test to Chromium.
fn first_visit(browser: Str = "tab") -> BrowserTab {
  tab = open_tab("/", browser: browser)
  _ = tab.bounding_box("Patter")
  tab
}

fn open_script(tab: BrowserTab, sample: Sample) {
  tab.click("Scripts")
  tab.click(sample.title)
}

test "Ctrl+Z doesn't put words that were deleted from one script into another" {
  tab = first_visit()
  for key in ["ctrl+end", "shift+home", "backspace"] { tab.press_in("Patter", key) }
  open_script(tab, :chicken_plucker)
  tab.press("ctrl+z")
  tab.reload()
  expect tab.value("Patter") == Sample.chicken_plucker.patter()
  open_script(tab, :saturday_night)
  expect tab.value("Patter") == "{Sample.saturday_night.patter().cut_last('\n').0}\n"
}

test "Ctrl+Z goes on from the Undo button, and takes back an ending" {
  tab = first_visit()
  tab.click("New")
  tab.type("Patter", "Heads square thru")
  wait(2s)
  for key in ["enter", "D", "o", "s", "a", "d", "o"] { tab.press(key) }
  tab.click("Undo typing")
  tab.press("ctrl+z")
  expect tab.value("Patter") == ""
  tab.click("Redo typing")
  tab.click("Redo typing")
  expect tab.value("Patter") == "Heads square thru\nDosado"
  tab.click("Find a way home")
  tab.click("Use ending 1")
  expect tab.is_visible("Everybody’s home")
  tab.press("ctrl+z")
  expect tab.value("Patter") == "Heads square thru\nDosado"
}

type Past = typed | undone | line_added | retitled | other_opened

// Leaves the page with something to undo, and the browser with ideas of its own about that.
fn live_through(tab: BrowserTab, past: Past) {
  tab.type("Patter", "Dosado")
  wait(2s)
  tab.press("backspace")
  match past {
    :typed => {}
    :undone => tab.click("Undo typing")
    :line_added => tab.click("Circle left")
    :retitled => tab.type("Title", "Enid")
    :other_opened => open_script(tab, :twister)
  }
}

fn writing(tab: BrowserTab) -> (Text, Text, Bool, Bool) {
  (
    tab.value("Title"),
    tab.value("Patter"),
    tab.is_disabled("Undo typing"),
    tab.is_disabled("Redo typing"),
  )
}

const presses: List<(Text, Text)> = [
  ("ctrl+y", "Redo typing"),
  ("ctrl+z", "Undo typing"),
  ("meta+z", "Undo typing"),
  ("ctrl+shift+z", "Redo typing"),
]

test "the keys do just what the buttons do, whatever was done and wherever the last click was" {
  set_time_limit(5m)
  past = Past.all[each(0..Past.all.size)]
  (by_key, by_button) = (first_visit(), first_visit(browser: "other"))
  for tab in [by_key, by_button] { live_through(tab, past) }
  for place in [css("h1"), "Tempo", css("#line-1 button"), "Scripts", "Patter"] {
    by_key.click(place)
    for (key, button) in presses {
      by_key.press(key)
      if by_button.is_enabled(button) { by_button.click(button) }
      expect writing(by_key) == writing(by_button)
    }

    by_key.press("escape")
  }
}

test "in the title the keys leave the patter alone, and in a dialog the title too" {
  set_time_limit(5m)
  tab = first_visit()
  live_through(tab, Past.all[each(0..Past.all.size)])
  place = each("Title", "Call book")
  before = writing(tab)
  tab.click(place)
  for key in ["ctrl+z", "ctrl+z", "ctrl+z", "ctrl+y", "ctrl+shift+z"] {
    tab.press(key)
    now = writing(tab)
    expect now == (if place == "Title" { now.0 } else { before.0 }, before.1, before.2, before.3)
  }
}

test "in the title, Ctrl+Z takes back what was typed there" {
  tab = first_visit()
  tab.press_in("Title", "end")
  tab.press("s")
  expect tab.value("Title") == "Tulsa Saturday Nights"
  tab.press("ctrl+z")
  expect tab.value("Title") == "Tulsa Saturday Night"
}

test "but it never brings words from another script's title" {
  tab = first_visit()
  for key in ["ctrl+a", "backspace"] { tab.press_in("Title", key) }
  open_script(tab, :chicken_plucker)
  for key in ["ctrl+z", "ctrl+y"] {
    tab.press_in("Title", key)
    expect tab.value("Title") == Sample.chicken_plucker.title
  }
}
