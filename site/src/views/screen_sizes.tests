// The page on phones and other screens. These run in Chromium, since they need a layout.
import test_tabs { css, open_tab }
import ../helpers/page { open_with }

with test_tabs

test "on a phone the page fits, and the rows wrap in step with the text that's typed" {
  tab = open_with(
    "Heads pass thru and don’t be slow, chicken in the bread pan pickin’ out dough\n\nPartner trade"
  )
  tab.resize(360, 740)
  expect not tab.overflows_horizontally(css("html"))
  below_top = tab.bounding_box(css("#line-3")).y - tab.bounding_box("Patter").y
  expect below_top > 2.5 * tab.bounding_box(css("#line-2")).height
  tab.type("Beat", "0")
  tab.point_at("Patter", 10.0, below_top - 20.0)
  tab.pointer_down()
  tab.pointer_up()
  expect tab.texts(css("[aria-current=true] .line-number")) == ["2"]
}

test "on a narrow phone, typing goes into the line that was tapped" {
  set_time_limit(2m)
  tab = open_tab("/")
  tab.resize(each(320, 344, 360), 2400)
  var lines = tab.value("Patter").lines().map(line => Text(line))
  for index in 0..lines.size {
    below_top = tab.bounding_box(css("#line-{index + 1}")).y - tab.bounding_box("Patter").y
    tab.finger_down("Patter", 1.0, below_top + 30.0)
    tab.finger_up()
    tab.press("@")
    lines[index] = "@{lines[index]}"
    expect tab.value("Patter") == lines.join("\n")
  }
}

// They have the same font, so with the same box any words wrap alike in both.
test "at any width, the text field lies just over the rows' words" {
  set_time_limit(3m)
  tab = open_with("Heads pass thru and don’t be slow, pickin’ out dough")
  for width in List.filled_by(20, i => 320 + 16 * i) + [639, 640, 895, 896, 1280, 2560] {
    tab.resize(width, 740)
    (field, words) = (tab.bounding_box("Patter"), tab.bounding_box(css(".words")))
    expect (field.x, field.y, field.height) == (words.x, words.y, words.height)
    expect (field.width - words.width).abs() < 0.05
  }
}

test "on a phone a row is no taller than its picture needs, and holds all its parts" {
  tab = open_with("Heads pass thru and don’t be slow, pickin’ out dough\nPartner trade")
  tab.resize(360, 740)
  row = tab.bounding_box(css("#line-2"))
  expect row.height == 60.0 and tab.bounding_box(css("#line-1")).height == 120.0
  for part in ["mark", ".gloss", ".diagram"] {
    box = tab.bounding_box(css("#line-2 {part}"))
    expect row.y <= box.y and box.y + box.height <= row.y + row.height
  }
}

test "on a screen of any width, every line's picture is at least 56 px and inside its row" {
  tab = open_with("Heads pass thru and don’t be slow, pickin’ out dough\n\nPartner trade")
  for width in [320, 360, 414, 639, 640, 844, 1280] {
    tab.resize(width, 740)
    for line in 1..=3 {
      row = tab.bounding_box(css("#line-{line}"))
      picture = tab.bounding_box(css("#line-{line} .diagram"))
      expect min(picture.width, picture.height) >= 56.0
      expect row.y <= picture.y and picture.y + picture.height <= row.y + row.height
    }
  }
}

test "on a phone the way home comes between the script and the next calls" {
  tab = open_with("Heads square thru")
  tab.resize(360, 740)
  expect tab.bounding_box("Patter").y < tab.bounding_box("Find a way home").y
  expect tab.bounding_box("Find a way home").y < tab.bounding_box(css(".next-calls")).y
}
