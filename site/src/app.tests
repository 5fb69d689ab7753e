import test_tabs { css, open_tab, wait }
import ./helpers/page { at_home, drawing, open_with }

with test_tabs

test "each line shows its calls, its beats and the formation that it ends in" {
  tab = open_with("Howdy, y’all\nNow heads pass through\nPartner trade and star thru, hey")
  expect tab.texts(css(".words"))[2] == "Partner trade and star thru, hey"
  expect tab.texts(css("mark.danced")) == ["heads pass through", "Partner trade", "star thru"]
  expect tab.texts(css("#line-3 .gloss")) == ["Heads partner trade · Heads star thru"]
  expect tab.texts(css(".beats b")) == ["4", "10"]
  expect tab.texts(css(".beats small")) == ["4", "14"]
  expect drawing(tab, "#line-1") == at_home
  expect drawing(tab, "#line-2") == "B1^ G1^ / B4> G2< / G4> B2< / G3v B3v"
  expect drawing(tab, "#line-3") == "B4> B3> G3< G2< / G4> G1> B1< B2<"
}

test "an impossible call is underlined, and nothing is drawn from there on until it's mended" {
  tab = open_with("Heads pass thru\nCircle left\nYee haw\nPromenade")
  expect tab.texts(css("mark.refused")) == ["Circle left"]
  expect tab.texts(css("mark.unreached")) == ["Promenade"]
  expect tab.texts(css("#line-2 .gloss")) == ["They have to be facing in."]
  expect tab.count(css(".line .diagram")) == 1

  tab.type("Patter", "Heads pass thru\nPartner trade, circle left\nYee haw")
  expect tab.count(css("mark.refused")) == 0 and tab.count(css(".line .diagram")) == 3
}

test "only the calls that will work are offered next, and choosing one adds a rhyming line" {
  tab = open_with("Heads lead right, circle to a line, pass thru")
  expect tab.texts(css(".choices button")) == [
    "Forward and back", "Partner trade", "U-turn back", "California twirl", "Rollaway",
    "Bend the line", "Dosado your corner", "Swing your corner", "Allemande left",
    "Centers run", "Ends run", "Boys run", "Girls run", "Heads trade", "Sides trade",
    "Centers trade",
    "Ends trade", "Boys trade", "Girls trade", "Wheel and deal",
  ]
  tab.click("Bend the line")
  expect tab.texts(css("#line-2 .words")) == ["Bend the line, you’re doin’ fine"]

  tab.type("Patter", "Bend the line")
  expect tab.count(css(".choices button")) == 0
}

test "after a dive thru, the centers' calls are offered, and the small print names the centers" {
  tab = open_with("Heads square thru, dive thru")
  expect tab.is_visible("Centers pass thru") and tab.is_visible("Centers star thru")
  tab.type("Patter", "Heads square thru\nDive thru, pass thru")
  expect tab.texts(css("#line-2 .gloss")) == ["Dive thru · Centers pass thru"]
}

test "after the centers star thru, the small print, next calls and endings keep their names" {
  tab = open_with("Heads square thru, dive thru\nSides star thru, pass thru, partner trade")
  expect tab.texts(css("#line-2 .gloss"))
    == ["Sides star thru · Sides pass thru · Sides partner trade"]
  tab.click("Sides right and left thru")
  tab.click("Heads pass thru")
  expect drawing(tab, "#line-4") == "G2v B4v / G1< B1> / B3< G3> / B2^ G4^"
  tab.click("Find a way home")
  tab.click("Use ending 1")
  expect tab.is_visible("Everybody’s home")
}

test "a couplet's name takes the call on its second line, but not one that's chosen for everybody" {
  tab = open_with("Head two couples, here we go,\nNow pass thru and don't be slow")
  expect tab.texts(css("mark.danced")) == ["Head two couples", "pass thru"]
  expect tab.texts(css(".beats b")) == ["4"]
  expect tab.texts(css("#line-2 .gloss")) == ["Heads pass thru"]
  expect drawing(tab, "#line-1") == at_home
  expect drawing(tab, "#line-2") == "B1^ G1^ / B4> G2< / G4> B2< / G3v B3v"

  tab.type("Patter", "Head two couples, here we go,")
  tab.click("Allemande left")
  expect tab.texts(css("mark.danced")) == ["Everybody allemande left"]
}

test "a name is marked as the call that it takes further down is, and only while it takes one" {
  above = "Circle left, now the sides, listen up,\nAnd don’t be slow,"
  tab = open_with("{above}\nStar thru")
  expect tab.texts(css("#line-1 mark.danced")) == ["Circle left", "sides"]
  expect tab.texts(css(".words"))[0] == "Circle left, now the sides, listen up,"
  tab.type("Patter", "{above}\nBend the line")
  expect tab.texts(css("mark.refused")) == ["sides", "Bend the line"]
  tab.type("Patter", "{above}\nHeads star thru")
  expect tab.texts(css("mark")) == ["Circle left", "Heads star thru"]
}

test "a name is marked only with a call that it takes, and twice is underlined with its call" {
  tab = open_with(
    "Girls, turn back\nGirls! U-turn back\nHeads square thru (4), meet the sides, dosado\nStar thru twice\nSeparate"
  )
  expect tab.texts(css("mark.danced"))
    == ["Girls, turn back", "Girls! U-turn back", "Heads square thru (4)", "dosado"]
  expect tab.texts(css("#line-1 .gloss")) == ["Girls U-turn back"]
  expect drawing(tab, "#line-1") == "G3^ B3v / B4> G2> / G4< B2< / B1^ G1v"
  expect tab.texts(css("mark.refused")) == ["Star thru twice"]
  expect tab.texts(css("mark.unreached")) == ["Separate"]
  expect tab.texts(css(".beats small")) == ["2", "4", "20"]
  expect tab.count(css(".line .diagram")) == 3
}

test "waves and two-faced lines are drawn and named, and their calls are offered" {
  tab = open_with("Heads square thru, swing thru")
  expect tab.texts(css(".choices button")) == [
    "Forward and back", "Pass thru", "U-turn back", "Right and left thru", "Square thru four",
    "Swing your partner", "Right and left grand", "Step to a wave",
    "Swing thru", "Centers run", "Ends run", "Boys run", "Girls run", "Heads trade", "Sides trade",
    "Centers trade", "Ends trade", "Boys trade", "Girls trade", "Circulate", "Centers circulate",
    "Ends circulate", "Boys circulate", "Girls circulate",
  ]
  tab.click("Step to a wave")
  tab.click("Boys run")
  expect tab.is_visible("Line 2: Right-hand waves") and tab.is_visible("Line 3: Two-faced lines")
  expect tab.texts(css(".beats small")) == ["16", "20"]
  wait(5s)
  for picture in ["#line-3", "#floor"] {
    expect drawing(tab, picture) == "B1> B2> / G3> G2> / G4< G1< / B4< B3<"
  }
}

test "a promenade from two-faced lines is offered next, and is the first way home" {
  tab = open_with("Heads lead right, swing thru, boys run")
  expect tab.texts(css(".choices button")).has("Promenade")
  tab.click("Find a way home")
  expect tab.texts(css("#ending-1 li p")) == ["Promenade home, no more to roam"]
  expect drawing(tab, "#ending-1") == at_home
}

test "the run in a trade and run is highlighted, counted and refused as a call of its own" {
  tab = open_with("Heads square thru, swing thru\nBoys trade and run")
  expect tab.texts(css("#line-2 mark.danced")) == ["Boys trade", "and run"]
  expect tab.texts(css("#line-2 .gloss")) == ["Boys trade · Boys run"]
  expect tab.texts(css(".totals dd"))[..2] == ["4", "24"]
  expect drawing(tab, "#line-2") == "B4> B3> / G3> G2> / G4< G1< / B1< B2<"

  tab.type("Patter", "Heads square thru, veer left\nHeads trade and run")
  expect tab.texts(css("mark.refused")) == ["and run"] and tab.count(css("#line-2 .diagram")) == 0
  expect tab.texts(css("#line-2 .gloss"))
    == ["Each half of a line needs exactly one dancer who’s named."]
}

test "the running total counts both calls of a trade and run that has a note in it" {
  tab = open_with("Heads square thru, swing thru\nBoys trade [slowly] and then run\nFerris wheel")
  expect tab.texts(css(".beats small")) == ["16", "24", "30"]
  expect drawing(tab, "#line-3") == "B1> B2> G3< G2< / G4> G1> B4< B3<"
}

test "the small print names the girls just when they roll away across the corners" {
  tab = open_with("Circle left{", ladies rollaway".repeat(4)}")
  expect tab.texts(css(".gloss"))
    == ["Circle left · Rollaway · Girls rollaway · Rollaway · Girls rollaway"]
  expect tab.texts(css(".beats b")) == ["32"]
  expect drawing(tab, "#line-1") == "G1v B1v / B2> G4< / G2> B4< / B3^ G3^"
}

test "couples who are named by number are marked without their note, and keep working" {
  tab = open_with("Couples #2 and #4, [wait for it]\nsquare thru (3)\npartner trade")
  expect tab.texts(css("mark.danced")) == ["Couples #2 and #4", "square thru (3)", "partner trade"]
  expect tab.texts(css(".gloss"))[1..] == ["Sides square thru three", "Sides partner trade"]
  expect tab.texts(css(".beats b")) == ["8", "4"]
  expect drawing(tab, "#line-3") == at_home and tab.is_visible("Everybody’s home")
}

test "a wave that the page can't draw is underlined, and the reason says so" {
  tab = open_with("Heads pass the ocean")
  expect tab.texts(css(".gloss"))
    == ["This page can’t draw one wave between waiting couples, though it’s good dancing."]
  tab.type("Patter", "Heads lead right, circle to a line, swing thru")
  expect tab.texts(css(".gloss"))
    == ["This page can’t draw a wave of eight, though it’s good dancing."]
  expect tab.texts(css("mark.refused")) == ["swing thru"] and tab.count(css(".line .diagram")) == 0
}

test "the call book shows what each call does" {
  tab = open_with("")
  tab.click("Call book")
  expect tab.count(css(".pages article")) == 38
  expect tab.texts(css("#book-star_thru .example")) == ["heads star thru 6 beats"]
  expect tab.texts(css("#book-run .example")) == ["boys run 4 beats"]
  expect drawing(tab, "#book-star_thru .diagram:first-child") == at_home
  expect drawing(tab, "#book-star_thru .diagram:last-child") == "B4> B1> G1< G2< / G4> G3> B3< B2<"
}

test "the call book tells of notes" {
  tab = open_with("")
  tab.click("Call book")
  expect tab.has_text(css(".customs"), "Whatever is in square brackets is a note")
}

test "on a phone the page fits, and the rows wrap in step with the text that's typed" {
  tab = open_with(
    "Heads pass thru and don’t be slow, chicken in the bread pan pickin’ out dough\n\nPartner trade"
  )
  tab.resize(360, 740)
  expect not tab.overflows_horizontally(css("html"))
  below_top = tab.bounding_box(css("#line-3")).y - tab.bounding_box("Patter").y
  expect below_top > 2.5 * tab.bounding_box(css("#line-2")).height
  tab.type("Beat", "0")
  tab.point_at("Patter", 10.0, below_top - 20.0)
  tab.pointer_down()
  tab.pointer_up()
  expect tab.texts(css("[aria-current=true] .line-number")) == ["2"]
}

test "on a narrow phone, typing goes into the line that was tapped" {
  set_time_limit(2m)
  tab = open_tab("/")
  tab.resize(each(320, 344, 360), 2400)
  var lines = tab.value("Patter").lines().map(line => Text(line))
  for index in 0..lines.size {
    below_top = tab.bounding_box(css("#line-{index + 1}")).y - tab.bounding_box("Patter").y
    tab.finger_down("Patter", 1.0, below_top + 30.0)
    tab.finger_up()
    tab.press("@")
    lines[index] = "@{lines[index]}"
    expect tab.value("Patter") == lines.join("\n")
  }
}

// With the same font, that's what makes any words wrap alike in both.
test "at any width, the text field lies just over the rows' words" {
  set_time_limit(3m)
  tab = open_with("Heads pass thru and don’t be slow, pickin’ out dough")
  for width in List.filled_by(20, i => 320 + 16 * i) + [639, 640, 895, 896, 1280, 2560] {
    tab.resize(width, 740)
    (field, words) = (tab.bounding_box("Patter"), tab.bounding_box(css(".words")))
    expect (field.x, field.y, field.height) == (words.x, words.y, words.height)
    expect (field.width - words.width).abs() < 0.05
  }
}

test "on a phone a row is no taller than its picture needs, and holds all its parts" {
  tab = open_with("Heads pass thru and don’t be slow, pickin’ out dough\nPartner trade")
  tab.resize(360, 740)
  row = tab.bounding_box(css("#line-2"))
  expect row.height == 60.0 and tab.bounding_box(css("#line-1")).height == 120.0
  for part in ["mark", ".gloss", ".diagram"] {
    box = tab.bounding_box(css("#line-2 {part}"))
    expect row.y <= box.y and box.y + box.height <= row.y + row.height
  }
}

test "on a screen of any width, every line's picture is at least 56 px and inside its row" {
  tab = open_with("Heads pass thru and don’t be slow, pickin’ out dough\n\nPartner trade")
  for width in [320, 360, 414, 639, 640, 844, 1280] {
    tab.resize(width, 740)
    for line in 1..=3 {
      row = tab.bounding_box(css("#line-{line}"))
      picture = tab.bounding_box(css("#line-{line} .diagram"))
      expect min(picture.width, picture.height) >= 56.0
      expect row.y <= picture.y and picture.y + picture.height <= row.y + row.height
    }
  }
}

test "on a phone the way home comes between the script and the next calls" {
  tab = open_with("Heads square thru")
  tab.resize(360, 740)
  expect tab.bounding_box("Patter").y < tab.bounding_box("Find a way home").y
  expect tab.bounding_box("Find a way home").y < tab.bounding_box(css(".next-calls")).y
}

test "nothing that's clicked or typed at random breaks the page" {
  set_time_limit(3m)
  tab = open_with("Heads square thru\nDosado")
  tab.run_random_steps(80)
}
