import test_tabs { BrowserTab, css, open_tab, wait }
import ../helpers/page { open_with }
import ../patter/samples { Sample }

with test_tabs

test "a burst of typing is undone at once, and so is an ending" {
  tab = open_with("Heads")
  wait(2s)
  tab.paste("Patter", " square")
  tab.paste("Patter", " thru")
  tab.click("Find a way home")
  tab.click("Use ending 1")
  tab.click("Undo typing")
  expect tab.value("Patter") == "Heads square thru" and tab.is_visible("Dance")
  tab.press_in("Patter", "ctrl+z")
  expect tab.value("Patter") == "Heads"
  tab.press_in("Patter", "ctrl+shift+z")
  tab.click("Redo typing")
  expect tab.is_visible("Everybody’s home") and tab.count(css(".line")) == 3
}

test "a verse that's typed over by accident can be brought back" {
  tab = open_with("Heads")
  wait(2s)
  tab.type("Patter", "Heads square thru, that’s what you do")
  tab.type("Patter", "n")
  tab.click("Undo typing")
  expect tab.value("Patter") == "Heads square thru, that’s what you do"
}

type Keystroke = letter | backspace | delete | left | select_all | pause
type Keystrokes = List<Keystroke> where it.size <= 26

test "Undo can reach every letter that was ever typed" (keystrokes: Keystrokes) {
  set_time_limit(10m)
  letters = "abcdefghijklmnopqrstuvwxyz"
  tab = open_with("")
  var used = 0
  for keystroke in keystrokes {
    match keystroke {
      :letter => {
        tab.press(letters[used..used + 1])
        used += 1
      }
      :backspace | :delete | :left => tab.press(keystroke.name)
      :select_all => tab.press("ctrl+a")
      :pause => wait(2s)
    }
  }

  var reached = tab.value("Patter")
  while not tab.is_disabled("Undo typing") {
    tab.click("Undo typing")

    // The last step goes back to the sample, which has nearly every letter.
    if not tab.is_disabled("Undo typing") { reached.add(tab.value("Patter")) }
  }

  expect letters[..used].bytes.all(letter => reached.bytes.has(letter))
}

test "Undo outlasts another tab's work on another script" {
  first = open_with("Circle left")
  first.type("Patter", "")
  open_tab("/").click("New")
  first.press_in("Patter", "ctrl+z")
  expect first.value("Patter") == "Circle left"
}

type Errand = nothing | rename | write | delete | create

test "Undo is emptied just when the words on the page change some other way" {
  set_time_limit(5m)
  tab = open_with("Circle left")
  is_elsewhere = each(false, true)
  errand = Errand.all[each(0..Errand.all.size)]
  other = if is_elsewhere { open_tab("/") } else { tab }
  other.click("Scripts")
  other.click(each("Tulsa Saturday Night", "The Chicken Plucker"))
  has_left = tab.value("Patter") != "Circle left"
  match errand {
    :nothing => {}
    :rename => other.type("Title", "Enid")
    :write => if is_elsewhere { other.type("Patter", "Dosado") }
    :delete => {
      other.click("More")
      other.click("Delete")
    }
    :create => other.click("New")
  }

  expect tab.is_disabled("Undo typing") == (has_left or tab.value("Patter") != "Circle left")
}

// The simulated browser has no Undo of its own, and asking for a size moves a test to Chromium.
fn first_visit(browser: Str = "tab") -> BrowserTab {
  tab = open_tab("/", browser: browser)
  _ = tab.bounding_box("Patter")
  tab
}

fn open_script(tab: BrowserTab, sample: Sample) {
  tab.click("Scripts")
  tab.click(sample.title)
}

test "Ctrl+Z doesn't put words that were deleted from one script into another" {
  tab = first_visit()
  for key in ["ctrl+end", "shift+home", "backspace"] { tab.press_in("Patter", key) }
  open_script(tab, :chicken_plucker)
  tab.press("ctrl+z")
  tab.reload()
  expect tab.value("Patter") == Sample.chicken_plucker.patter()
  open_script(tab, :saturday_night)
  expect tab.value("Patter") == "{Sample.saturday_night.patter().cut_last('\n').0}\n"
}

test "Ctrl+Z goes on from the Undo button, and takes back an ending" {
  tab = first_visit()
  tab.click("New")
  tab.type("Patter", "Heads square thru")
  wait(2s)
  for key in ["enter", "D", "o", "s", "a", "d", "o"] { tab.press(key) }
  tab.click("Undo typing")
  tab.press("ctrl+z")
  expect tab.value("Patter") == ""
  tab.click("Redo typing")
  tab.click("Redo typing")
  expect tab.value("Patter") == "Heads square thru\nDosado"
  tab.click("Find a way home")
  tab.click("Use ending 1")
  expect tab.is_visible("Everybody’s home")
  tab.press("ctrl+z")
  expect tab.value("Patter") == "Heads square thru\nDosado"
}

type Past = typed | undone | line_added | retitled | other_opened

// Leaves the page with something to undo, and the browser with ideas of its own about that.
fn live_through(tab: BrowserTab, past: Past) {
  tab.type("Patter", "Dosado")
  wait(2s)
  tab.press("backspace")
  match past {
    :typed => {}
    :undone => tab.click("Undo typing")
    :line_added => tab.click("Circle left")
    :retitled => tab.type("Title", "Enid")
    :other_opened => open_script(tab, :twister)
  }
}

fn writing(tab: BrowserTab) -> (Text, Text, Bool, Bool) {
  (
    tab.value("Title"),
    tab.value("Patter"),
    tab.is_disabled("Undo typing"),
    tab.is_disabled("Redo typing"),
  )
}

const presses: List<(Text, Text)> = [
  ("ctrl+y", "Redo typing"),
  ("ctrl+z", "Undo typing"),
  ("meta+z", "Undo typing"),
  ("ctrl+shift+z", "Redo typing"),
]

test "the Undo keys do just what the buttons do, whatever was done and wherever the last click was" {
  set_time_limit(5m)
  past = Past.all[each(0..Past.all.size)]
  (by_key, by_button) = (first_visit(), first_visit(browser: "other"))
  for tab in [by_key, by_button] { live_through(tab, past) }
  for place in [css("h1"), "Tempo", css("#line-1 button"), "Scripts", "Patter"] {
    by_key.click(place)
    for (key, button) in presses {
      by_key.press(key)
      if by_button.is_enabled(button) { by_button.click(button) }
      expect writing(by_key) == writing(by_button)
    }

    by_key.press("escape")
  }
}

test "in the title the Undo keys leave the patter alone, and in a dialog the title too" {
  set_time_limit(5m)
  tab = first_visit()
  live_through(tab, Past.all[each(0..Past.all.size)])
  place = each("Title", "Call book")
  before = writing(tab)
  tab.click(place)
  for key in ["ctrl+z", "ctrl+z", "ctrl+z", "ctrl+y", "ctrl+shift+z"] {
    tab.press(key)
    now = writing(tab)
    expect now == (if place == "Title" { now.0 } else { before.0 }, before.1, before.2, before.3)
  }
}

test "in the title, Ctrl+Z takes back what was typed there" {
  tab = first_visit()
  tab.press_in("Title", "end")
  tab.press("s")
  expect tab.value("Title") == "Tulsa Saturday Nights"
  tab.press("ctrl+z")
  expect tab.value("Title") == "Tulsa Saturday Night"
}

test "in the title, Ctrl+Z never brings words from another script's title" {
  tab = first_visit()
  for key in ["ctrl+a", "backspace"] { tab.press_in("Title", key) }
  open_script(tab, :chicken_plucker)
  for key in ["ctrl+z", "ctrl+y"] {
    tab.press_in("Title", key)
    expect tab.value("Title") == Sample.chicken_plucker.title
  }
}
