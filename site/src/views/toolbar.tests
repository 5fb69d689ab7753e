import test_tabs { css, open_tab }
import ../helpers/page { open_with }

with test_tabs

test "a new script is kept beside the others, and is still open after a reload" {
  tab = open_with("Circle left")
  tab.click("New")
  expect tab.value("Patter") == "" and tab.is_disabled("Undo typing")
  tab.type("Title", "Enid")
  tab.type("Patter", "Heads star thru")
  tab.reload()
  expect tab.value("Title") == "Enid" and tab.value("Patter") == "Heads star thru"
  tab.click("Scripts")
  tab.click("Tulsa Saturday Night")
  expect tab.value("Patter") == "Circle left"
}

test "a deleted script can be brought back" {
  tab = open_with("Circle left")
  tab.click("More")
  tab.click("Delete")
  expect tab.value("Title") == "The Chicken Plucker"
  tab.click("Undo")
  expect tab.value("Title") == "Tulsa Saturday Night" and tab.value("Patter") == "Circle left"
}

test "deleting every script leaves a blank one" {
  tab = open_tab("/")
  for _ in 0..4 {
    tab.click("More")
    tab.click("Delete")
  }

  tab.click("Scripts")
  expect tab.texts(css("[role=menuitemradio]")) == ["Untitled"] and tab.value("Patter") == ""
}

test "two tabs keep each other's work" {
  first = open_with("Circle left")
  second = open_tab("/")
  second.click("New")
  second.type("Patter", "Promenade")
  first.type("Patter", "Circle right")
  expect second.value("Patter") == "Promenade"
  second.click("Scripts")
  second.click("Tulsa Saturday Night")
  expect second.value("Patter") == "Circle right"
  second.type("Patter", "Dosado")
  expect first.value("Patter") == "Dosado" and first.is_disabled("Undo typing")
}

test "someone can go on writing when the browser has no room to save" {
  tab = open_tab("/")
  tab.set_storage_full(true)
  tab.type("Patter", "Heads star thru")
  expect tab.texts(css("mark")) == ["Heads star thru"]
}

test "a script downloads as plain text" {
  tab = open_with("Circle left")
  tab.click("More")
  tab.click("Download")
  expect tab.downloads().map(file => (file.name, file.text()))
    == [("Tulsa Saturday Night.txt", "Circle left")]
}

test "a script whose title is only spaces downloads as Untitled" {
  tab = open_with("Circle left")
  tab.type("Title", "   ")
  tab.click("More")
  tab.click("Download")
  expect tab.downloads().map(file => file.name) == ["Untitled.txt"]
}

test "Enter in the title moves the focus to the patter, and changes none of its words" {
  tab = open_with("Circle left")
  tab.press_in("Title", "enter")
  expect tab.is_focused("Patter") and tab.value("Patter") == "Circle left"
}

type Switch = reopen | open_another | create | delete | restore

test "however a script is opened, the dancers stop and the floor shows its first line" {
  tab = open_with("Circle left\nCircle right")
  switch = Switch.all[each(0..Switch.all.size)]
  if switch == :restore {
    tab.click("More")
    tab.click("Delete")
  }

  tab.click(css("#line-2 button"))
  clicks: List<Text> = match switch {
    :reopen => ["Scripts", "Tulsa Saturday Night"]
    :open_another => ["Scripts", "The Chicken Plucker"]
    :create => ["New"]
    :delete => ["More", "Delete"]
    :restore => ["Undo"]
  }

  expect tab.is_visible("Pause")
  for button in clicks { tab.click(button) }
  expect tab.is_visible("Dance") and tab.texts(css("[aria-current=true] .line-number")) == ["1"]
}
