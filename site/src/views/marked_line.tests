import test_tabs { css, wait }
import ../helpers/page { at_home, drawing, open_with }

with test_tabs

test "a note is gray with its brackets, and round brackets aren't" {
  tab = open_with("Heads square thru [teach swing thru first]")
  expect tab.texts(css(".note")) == ["[teach swing thru first]"]
  expect tab.texts(css("mark")) == ["Heads square thru"]
  expect drawing(tab, "#line-1") == "B4> G3< B3> G2< / G4> B1< G1> B2<"
  tab.type("Patter", "Heads square thru (teach swing thru first)")
  expect tab.count(css(".note")) == 0 and tab.texts(css(".totals dd"))[..2] == ["2", "16"]
}

test "lines that are set aside are gray, with no beats and the picture from above" {
  tab = open_with("Heads square thru\n[Swing thru, boys run\nFerris wheel]\nRight and left thru")
  expect tab.texts(css(".note")) == ["[Swing thru, boys run", "Ferris wheel]"]
  expect tab.texts(css("mark")) == ["Heads square thru", "Right and left thru"]
  expect tab.texts(css(".beats small")) == ["10", "16"]
  for line in [2, 3] {
    expect drawing(tab, "#line-{line}") == drawing(tab, "#line-1")
  }
}

test "spares at the foot are gray to the end" {
  tab = open_with(
    "Heads square thru, allemande left, promenade\n[Spares:\nSwing thru, boys run\nBend the line"
  )
  expect tab.texts(css(".note")) == ["[Spares:", "Swing thru, boys run", "Bend the line"]
  expect tab.count(css("mark")) == 3 and tab.texts(css(".totals dd"))[..2] == ["3", "34"]
  expect tab.is_visible("Everybody’s home") and drawing(tab, "#line-4") == at_home
}

test "a note in the middle of a call or a name isn't highlighted or underlined with it" {
  script =
    "Heads square thru [count ’em] three\nSide[s]couples,[]\n[now]bend[slowly]the line\nStar[x]thru"
  tab = open_with(script)
  expect tab.texts(css("mark.danced")) == ["Heads square thru", "three"]
  expect tab.texts(css("mark.refused")) == ["Side", "couples", "bend", "the line"]
  expect tab.texts(css("mark.unreached")) == ["Star", "thru"]
  expect tab.texts(css(".note")) == ["[count ’em]", "[s]", "[]", "[now]", "[slowly]", "[x]"]
  expect tab.count(css("mark .note")) == 0 and tab.texts(css(".words")).join("\n") == script
  expect tab.texts(css(".verdict p"))[0].starts_with("“bend the line”: ")
}

test "both halves of a call that a note parts light up while it's danced" {
  tab = open_with("Circle [slowly] left, forward and back")
  tab.click("Dance")
  wait(1s)
  expect tab.texts(css("mark.dancing")) == ["Circle", "left"]
}

test "an ending or a next call is danced below spares that weren't closed" {
  tab = open_with("Heads square thru\n[Spares:\nBend the line")
  if each(true, false) {
    tab.click("Find a way home")
    tab.click("Use ending 1")
  } else {
    tab.click("Allemande left")
    tab.click("Promenade")
  }

  expect tab.texts(css(".note")) == ["[Spares:", "Bend the line]"]
  expect tab.is_visible("Everybody’s home") and tab.texts(css(".totals dd"))[..2] == ["3", "34"]
}

test "notes are saved, downloaded and printed as they were typed" {
  script = "Heads [wait — 🎻] pass thru\n[Spares: [zoom"
  tab = open_with(script)
  tab.reload()
  expect tab.value("Patter") == script
  tab.click("More")
  tab.click("Download")
  expect tab.downloads().map(file => file.text()) == [script]
  tab.set_printing(true)
  expect tab.texts(css(".words")).join("\n") == script and tab.is_visible("[Spares: [zoom")
}
