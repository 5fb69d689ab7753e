import test_tabs { css, open_tab, wait }
import ../helpers/page { open_with }

with test_tabs

test "a new script is kept beside the others, and is still open after a reload" {
  tab = open_with("Circle left")
  tab.click("New")
  expect tab.value("Patter") == "" and tab.is_disabled("Undo typing")
  tab.type("Title", "Enid")
  tab.type("Patter", "Heads star thru")
  tab.reload()
  expect tab.value("Title") == "Enid" and tab.value("Patter") == "Heads star thru"
  tab.click("Scripts")
  tab.click("Tulsa Saturday Night")
  expect tab.value("Patter") == "Circle left"
}

test "a burst of typing is undone at once, and so is an ending" {
  tab = open_with("Heads")
  wait(2s)
  tab.paste("Patter", " square")
  tab.paste("Patter", " thru")
  tab.click("Find a way home")
  tab.click("Use ending 1")
  tab.click("Undo typing")
  expect tab.value("Patter") == "Heads square thru" and tab.is_visible("Dance")
  tab.press_in("Patter", "ctrl+z")
  expect tab.value("Patter") == "Heads"
  tab.press_in("Patter", "ctrl+shift+z")
  tab.click("Redo typing")
  expect tab.is_visible("Everybody’s home") and tab.count(css(".line")) == 3
}

test "a deleted script can be brought back" {
  tab = open_with("Circle left")
  tab.click("More")
  tab.click("Delete")
  expect tab.value("Title") == "The Chicken Plucker"
  tab.click("Undo")
  expect tab.value("Title") == "Tulsa Saturday Night" and tab.value("Patter") == "Circle left"
}

test "deleting every script leaves a blank one" {
  tab = open_tab("/")
  for _ in 0..4 {
    tab.click("More")
    tab.click("Delete")
  }

  tab.click("Scripts")
  expect tab.texts(css("[role=menuitemradio]")) == ["Untitled"] and tab.value("Patter") == ""
}

test "two tabs keep each other's work" {
  first = open_with("Circle left")
  second = open_tab("/")
  second.click("New")
  second.type("Patter", "Promenade")
  first.type("Patter", "Circle right")
  expect second.value("Patter") == "Promenade"
  second.click("Scripts")
  second.click("Tulsa Saturday Night")
  expect second.value("Patter") == "Circle right"
  second.type("Patter", "Dosado")
  expect first.value("Patter") == "Dosado" and first.is_disabled("Undo typing")
}

test "someone can go on writing when the browser has no room to save" {
  tab = open_tab("/")
  tab.set_storage_full(true)
  tab.type("Patter", "Heads star thru")
  expect tab.texts(css("mark")) == ["Heads star thru"]
}

test "a script downloads as plain text" {
  tab = open_with("Circle left")
  tab.click("More")
  tab.click("Download")
  expect tab.downloads().map(file => (file.name, file.text()))
    == [("Tulsa Saturday Night.txt", "Circle left")]
}

test "a script whose title is only spaces downloads as Untitled" {
  tab = open_with("Circle left")
  tab.type("Title", "   ")
  tab.click("More")
  tab.click("Download")
  expect tab.downloads().map(file => file.name) == ["Untitled.txt"]
}

test "Enter in the title moves the focus to the patter, and changes none of its words" {
  tab = open_with("Circle left")
  tab.press_in("Title", "enter")
  expect tab.is_focused("Patter") and tab.value("Patter") == "Circle left"
}

type Switch = reopen | open_another | create | delete | restore

test "however a script is opened, the dancers stop and the floor shows its first line" {
  tab = open_with("Circle left\nCircle right")
  switch = Switch.all[each(0..Switch.all.size)]
  if switch == :restore {
    tab.click("More")
    tab.click("Delete")
  }

  tab.click(css("#line-2 button"))
  clicks: List<Text> = match switch {
    :reopen => ["Scripts", "Tulsa Saturday Night"]
    :open_another => ["Scripts", "The Chicken Plucker"]
    :create => ["New"]
    :delete => ["More", "Delete"]
    :restore => ["Undo"]
  }

  expect tab.is_visible("Pause")
  for button in clicks { tab.click(button) }
  expect tab.is_visible("Dance") and tab.texts(css("[aria-current=true] .line-number")) == ["1"]
}

test "a verse that's typed over by accident can be brought back" {
  tab = open_with("Heads")
  wait(2s)
  tab.type("Patter", "Heads square thru, that’s what you do")
  tab.type("Patter", "n")
  tab.click("Undo typing")
  expect tab.value("Patter") == "Heads square thru, that’s what you do"
}

type Keystroke = letter | backspace | delete | left | select_all | pause
type Keystrokes = List<Keystroke> where it.size <= 26

test "Undo can reach every letter that was ever typed" (keystrokes: Keystrokes) {
  set_time_limit(10m)
  letters = "abcdefghijklmnopqrstuvwxyz"
  tab = open_with("")
  var used = 0
  for keystroke in keystrokes {
    match keystroke {
      :letter => {
        tab.press(letters[used..used + 1])
        used += 1
      }
      :backspace | :delete | :left => tab.press(keystroke.name)
      :select_all => tab.press("ctrl+a")
      :pause => wait(2s)
    }
  }

  var reached = tab.value("Patter")
  while not tab.is_disabled("Undo typing") {
    tab.click("Undo typing")

    // The last step goes back to the sample, which has nearly every letter.
    if not tab.is_disabled("Undo typing") { reached.add(tab.value("Patter")) }
  }

  expect letters[..used].bytes.all(letter => reached.bytes.has(letter))
}

test "Undo outlasts another tab's work on another script" {
  first = open_with("Circle left")
  first.type("Patter", "")
  open_tab("/").click("New")
  first.press_in("Patter", "ctrl+z")
  expect first.value("Patter") == "Circle left"
}

type Errand = nothing | rename | write | delete | create

test "Undo is emptied just when the words on the page change some other way" {
  set_time_limit(5m)
  tab = open_with("Circle left")
  is_elsewhere = each(false, true)
  errand = Errand.all[each(0..Errand.all.size)]
  other = if is_elsewhere { open_tab("/") } else { tab }
  other.click("Scripts")
  other.click(each("Tulsa Saturday Night", "The Chicken Plucker"))
  has_left = tab.value("Patter") != "Circle left"
  match errand {
    :nothing => {}
    :rename => other.type("Title", "Enid")
    :write => if is_elsewhere { other.type("Patter", "Dosado") }
    :delete => {
      other.click("More")
      other.click("Delete")
    }
    :create => other.click("New")
  }

  expect tab.is_disabled("Undo typing") == (has_left or tab.value("Patter") != "Circle left")
}
