import test_tabs { css, wait }
import ../helpers/page { at_home, drawing, open_with }

with test_tabs

test "the calls, beats and time are added up" {
  tab = open_with("Circle left\nYee haw\nHeads square thru, dosado")
  expect tab.texts(css(".totals dd")) == ["3", "32", "0:15"]
  tab.type("Tempo", "60")
  tab.type("Patter", "Circle left. ".repeat(4))
  expect tab.texts(css(".totals dd")) == ["4", "64", "1:04"]
}

test "an ending is shown, added below the script, and danced home" {
  tab = open_with("Heads lead right\nCircle to a line\nPass thru, bend the line")
  expect tab.texts(css(".verdict > *")) == ["Not home yet", "Last formation: Facing lines"]
  written = tab.value("Patter")
  tab.click("Find a way home")
  number = each(1, 3)
  offered = tab.texts(css("#ending-{number} li p"))
  expect drawing(tab, "#ending-{number} li:last-child") == at_home
  tab.click("Use ending {number}")
  expect tab.value("Patter") == "{written}\n{offered.join("\n")}"
  expect tab.is_visible("Everybody’s home") and tab.is_disabled("Find a way home")
  tab.set_frame_rate(10)
  wait(500ms)
  expect tab.texts(css("[aria-current=true] .line-number")) == ["4"]
  wait(30s)
  expect drawing(tab, "#floor") == at_home
}

test "an ending says how long it is, and closing the list changes nothing" {
  tab = open_with("Heads square thru")
  tab.click("Find a way home")
  expect tab.texts(css(".ending h3")) == ["2 calls, 24 beats", "3 calls, 26 beats"]
  tab.press("escape")
  expect tab.count(css(".ending")) == 0 and tab.value("Patter") == "Heads square thru"
}

test "a square with the wrong partners isn't home" {
  tab = open_with("Swing your corner and promenade")
  expect tab.texts(css(".verdict > *")) == ["Not home yet", "Last formation: Square"]
}

test "a script that's stuck says where, and offers no ending" {
  tab = open_with("Howdy\nNow bend the line\nCircle left")
  expect tab.texts(css(".verdict > *"))
    == ["Stuck at line 2", "“bend the line”: They aren’t in lines of four."]
  expect not tab.is_visible("Find a way home")
  tab.click("Go to line 2")
  expect tab.is_focused("Patter") and tab.texts(css("[aria-current=true] .line-number")) == ["2"]
}

test "going to the stuck line puts the caret just after the underlined call" {
  tab = open_with("Howdy 🎻\nNow bend the line, folks\nCircle left")
  tab.click("Go to line 2")
  tab.press("@")
  expect tab.value("Patter") == "Howdy 🎻\nNow bend the line@, folks\nCircle left"
}
