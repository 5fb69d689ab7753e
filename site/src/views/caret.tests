import test_tabs { BrowserTab, css, open_tab, wait }
import ../patter/samples { Sample }

with test_tabs

// The simulated browser has no Undo of its own, and asking for a size moves a test to Chromium.
fn first_visit(browser: Str = "tab") -> BrowserTab {
  tab = open_tab("/", browser: browser)
  _ = tab.bounding_box("Patter")
  tab
}

fn open_script(tab: BrowserTab, sample: Sample) {
  tab.click("Scripts")
  tab.click(sample.title)
}

test "Ctrl+Z doesn't put words that were deleted from one script into another" {
  tab = first_visit()
  for key in ["ctrl+end", "shift+home", "backspace"] { tab.press_in("Patter", key) }
  open_script(tab, :chicken_plucker)
  tab.press("ctrl+z")
  tab.reload()
  expect tab.value("Patter") == Sample.chicken_plucker.patter()
  open_script(tab, :saturday_night)
  expect tab.value("Patter") == "{Sample.saturday_night.patter().cut_last('\n').0}\n"
}

test "Ctrl+Z goes on from the Undo button, and takes back an ending" {
  tab = first_visit()
  tab.click("New")
  tab.type("Patter", "Heads square thru")
  wait(2s)
  for key in ["enter", "D", "o", "s", "a", "d", "o"] { tab.press(key) }
  tab.click("Undo typing")
  tab.press("ctrl+z")
  expect tab.value("Patter") == ""
  tab.click("Redo typing")
  tab.click("Redo typing")
  expect tab.value("Patter") == "Heads square thru\nDosado"
  tab.click("Find a way home")
  tab.click("Use ending 1")
  expect tab.is_visible("Everybody’s home")
  tab.press("ctrl+z")
  expect tab.value("Patter") == "Heads square thru\nDosado"
}
