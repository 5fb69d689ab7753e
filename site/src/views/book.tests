import test_tabs { css }
import ../helpers/page { at_home, drawing, open_with }

with test_tabs

test "the call book shows what each call does" {
  tab = open_with("")
  tab.click("Call book")
  expect tab.count(css(".pages article")) == 38
  expect tab.texts(css("#book-star_thru .example")) == ["heads star thru 6 beats"]
  expect tab.texts(css("#book-run .example")) == ["boys run 4 beats"]
  expect drawing(tab, "#book-star_thru .diagram:first-child") == at_home
  expect drawing(tab, "#book-star_thru .diagram:last-child") == "B4> B1> G1< G2< / G4> G3> B3< B2<"
}

test "the call book tells of notes" {
  tab = open_with("")
  tab.click("Call book")
  expect tab.has_text(css(".customs"), "Whatever is in square brackets is a note")
}
