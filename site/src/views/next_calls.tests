import test_tabs { css, wait }
import ../helpers/page { at_home, drawing, open_with }

with test_tabs

test "only the calls that will work are offered next, and choosing one adds a rhyming line" {
  tab = open_with("Heads lead right, circle to a line, pass thru")
  expect tab.texts(css(".choices button")) == [
    "Forward and back", "Partner trade", "U-turn back", "California twirl", "Rollaway",
    "Bend the line", "Dosado your corner", "Swing your corner", "Allemande left",
    "Centers run", "Ends run", "Boys run", "Girls run", "Heads trade", "Sides trade",
    "Centers trade",
    "Ends trade", "Boys trade", "Girls trade", "Wheel and deal",
  ]
  tab.click("Bend the line")
  expect tab.texts(css("#line-2 .words")) == ["Bend the line, you’re doin’ fine"]

  tab.type("Patter", "Bend the line")
  expect tab.count(css(".choices button")) == 0
}

test "after a dive thru, the centers' calls are offered, and the small print names the centers" {
  tab = open_with("Heads square thru, dive thru")
  expect tab.is_visible("Centers pass thru") and tab.is_visible("Centers star thru")
  tab.type("Patter", "Heads square thru\nDive thru, pass thru")
  expect tab.texts(css("#line-2 .gloss")) == ["Dive thru · Centers pass thru"]
}

test "after the centers star thru, the small print, next calls and endings keep their names" {
  tab = open_with("Heads square thru, dive thru\nSides star thru, pass thru, partner trade")
  expect tab.texts(css("#line-2 .gloss"))
    == ["Sides star thru · Sides pass thru · Sides partner trade"]
  tab.click("Sides right and left thru")
  tab.click("Heads pass thru")
  expect drawing(tab, "#line-4") == "G2v B4v / G1< B1> / B3< G3> / B2^ G4^"
  tab.click("Find a way home")
  tab.click("Use ending 1")
  expect tab.is_visible("Everybody’s home")
}

test "waves and two-faced lines are drawn and named, and their calls are offered" {
  tab = open_with("Heads square thru, swing thru")
  expect tab.texts(css(".choices button")) == [
    "Forward and back", "Pass thru", "U-turn back", "Right and left thru", "Square thru four",
    "Swing your partner", "Right and left grand", "Step to a wave",
    "Swing thru", "Centers run", "Ends run", "Boys run", "Girls run", "Heads trade", "Sides trade",
    "Centers trade", "Ends trade", "Boys trade", "Girls trade", "Circulate", "Centers circulate",
    "Ends circulate", "Boys circulate", "Girls circulate",
  ]
  tab.click("Step to a wave")
  tab.click("Boys run")
  expect tab.is_visible("Line 2: Right-hand waves") and tab.is_visible("Line 3: Two-faced lines")
  expect tab.texts(css(".beats small")) == ["16", "20"]
  wait(5s)
  for picture in ["#line-3", "#floor"] {
    expect drawing(tab, picture) == "B1> B2> / G3> G2> / G4< G1< / B4< B3<"
  }
}

test "a promenade from two-faced lines is offered next, and is the first way home" {
  tab = open_with("Heads lead right, swing thru, boys run")
  expect tab.texts(css(".choices button")).has("Promenade")
  tab.click("Find a way home")
  expect tab.texts(css("#ending-1 li p")) == ["Promenade home, no more to roam"]
  expect drawing(tab, "#ending-1") == at_home
}
