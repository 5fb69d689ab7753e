import test_tabs { css, open_tab, wait }
import ../helpers/page { at_home, drawing, open_with }

with test_tabs

const patter = "Heads pass thru\nYee haw 🎻\nPartner trade, star thru"
const passed_thru = "B1^ G1^ / B4> G2< / G4> B2< / G3v B3v"
const starred_thru = "B4> B3> G3< G2< / G4> G1> B1< B2<"

test "the floor shows the end of the line that the caret is on" {
  tab = open_with(patter)
  expect drawing(tab, "#floor") == starred_thru
  expect tab.texts(css(".caption > *")) == ["Heads star thru", "Formation: Double pass thru"]
  tab.point_at("Patter", 20.0, 130.0)
  tab.pointer_down()
  tab.pointer_up()
  expect tab.texts(css("[aria-current=true] .line-number")) == ["2"]
  expect drawing(tab, "#floor") == passed_thru
}

test "the script is danced at the tempo, can be paused, and stops at its end" {
  tab = open_with(patter)
  tab.type("Tempo", "60")
  tab.click("Dance")
  wait(5500ms)
  expect tab.texts(css("mark.dancing")) == ["Partner trade"]
  tab.click("Pause")
  wait(5s)
  expect tab.texts(css(".caption > *")) == ["Heads partner trade", "Beat 2 of 4"]
  tab.click("Dance")
  wait(9s)
  expect tab.is_visible("Dance") and drawing(tab, "#floor") == starred_thru
}

test "a line's picture dances just that line" {
  tab = open_with(patter)
  tab.click("Line 1: Square, some facing out")
  wait(1s)
  expect tab.texts(css("mark.dancing")) == ["Heads pass thru"]
  wait(5s)
  expect drawing(tab, "#floor") == passed_thru
}

test "the slider goes to any beat" {
  tab = open_with(patter)
  tab.type("Beat", "4")
  expect drawing(tab, "#floor") == passed_thru
  tab.type("Beat", "0")
  expect drawing(tab, "#floor") == at_home
}

test "wiping the script in the middle of a dance stops it" {
  tab = open_with(patter)
  tab.click("Dance")
  wait(5s)
  tab.type("Patter", "")
  expect tab.is_disabled("Dance") and drawing(tab, "#floor") == at_home
}

test "the floor never goes past an impossible call" {
  tab = open_with("Heads pass thru\nCircle left\nHeads partner trade")
  tab.click("Dance")
  wait(10s)
  expect tab.is_visible("The dancers are stuck") and drawing(tab, "#floor") == passed_thru
}

test "a dancer's trail runs from where they were to where they end" {
  tab = open_with("Heads lead right")
  trail = tab.attribute(css(".trail:first-of-type"), "points") else ""
  expect trail.starts_with("-1.00,3.00 ") and trail.ends_with(" 1.00,-1.00")
}

const stuck_mid_line =
  "Yee haw\nHeads pass thru, circle left, heads partner trade\nHeads U-turn back"

test "the floor, the slider and every count stop at a call that's refused in the middle of a line" {
  tab = open_with(stuck_mid_line)
  expect tab.is_visible("The dancers are stuck") and drawing(tab, "#floor") == passed_thru
  expect tab.attribute("Beat", "max") == "4"
  expect tab.texts(css(".beats b")) == ["4"] and tab.texts(css(".beats small")) == ["4"]
  expect tab.texts(css(".totals dd")) == ["1", "4", "0:02"]
  expect tab.count(css(".line .diagram")) == 1
}

test "dancers who are past a call go back to it, if another tab makes it impossible" {
  tab = open_with(patter)
  tab.type("Beat", "10")
  if each(false, true) { tab.click("Dance") }
  open_tab("/").type("Patter", stuck_mid_line)
  expect drawing(tab, "#floor") == passed_thru
  wait(5s)
  expect tab.is_visible("The dancers are stuck") and drawing(tab, "#floor") == passed_thru
}
