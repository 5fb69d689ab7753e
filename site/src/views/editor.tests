// What each row shows: its marks, small print, beats and picture.
import test_tabs { css }
import ../helpers/page { at_home, drawing, open_with }

with test_tabs

test "each line shows its calls, its beats and the formation that it ends in" {
  tab = open_with("Howdy, y’all\nNow heads pass through\nPartner trade and star thru, hey")
  expect tab.texts(css(".words"))[2] == "Partner trade and star thru, hey"
  expect tab.texts(css("mark.danced")) == ["heads pass through", "Partner trade", "star thru"]
  expect tab.texts(css("#line-3 .gloss")) == ["Heads partner trade · Heads star thru"]
  expect tab.texts(css(".beats b")) == ["4", "10"]
  expect tab.texts(css(".beats small")) == ["4", "14"]
  expect drawing(tab, "#line-1") == at_home
  expect drawing(tab, "#line-2") == "B1^ G1^ / B4> G2< / G4> B2< / G3v B3v"
  expect drawing(tab, "#line-3") == "B4> B3> G3< G2< / G4> G1> B1< B2<"
}

test "an impossible call is underlined, and nothing is drawn from there on until it's mended" {
  tab = open_with("Heads pass thru\nCircle left\nYee haw\nPromenade")
  expect tab.texts(css("mark.refused")) == ["Circle left"]
  expect tab.texts(css("mark.unreached")) == ["Promenade"]
  expect tab.texts(css("#line-2 .gloss")) == ["They have to be facing in."]
  expect tab.count(css(".line .diagram")) == 1

  tab.type("Patter", "Heads pass thru\nPartner trade, circle left\nYee haw")
  expect tab.count(css("mark.refused")) == 0 and tab.count(css(".line .diagram")) == 3
}

test "a wave that the page can't draw is underlined, and the reason says so" {
  tab = open_with("Heads pass the ocean")
  expect tab.texts(css(".gloss"))
    == ["This page can’t draw one wave between waiting couples, though it’s good dancing."]
  tab.type("Patter", "Heads lead right, circle to a line, swing thru")
  expect tab.texts(css(".gloss"))
    == ["This page can’t draw a wave of eight, though it’s good dancing."]
  expect tab.texts(css("mark.refused")) == ["swing thru"] and tab.count(css(".line .diagram")) == 0
}

test "a couplet's name takes the call on its second line, but not one that's chosen for everybody" {
  tab = open_with("Head two couples, here we go,\nNow pass thru and don't be slow")
  expect tab.texts(css("mark.danced")) == ["Head two couples", "pass thru"]
  expect tab.texts(css(".beats b")) == ["4"]
  expect tab.texts(css("#line-2 .gloss")) == ["Heads pass thru"]
  expect drawing(tab, "#line-1") == at_home
  expect drawing(tab, "#line-2") == "B1^ G1^ / B4> G2< / G4> B2< / G3v B3v"

  tab.type("Patter", "Head two couples, here we go,")
  tab.click("Allemande left")
  expect tab.texts(css("mark.danced")) == ["Everybody allemande left"]
}

test "a name is marked as the call that it takes further down is, and only while it takes one" {
  above = "Circle left, now the sides, listen up,\nAnd don’t be slow,"
  tab = open_with("{above}\nStar thru")
  expect tab.texts(css("#line-1 mark.danced")) == ["Circle left", "sides"]
  expect tab.texts(css(".words"))[0] == "Circle left, now the sides, listen up,"
  tab.type("Patter", "{above}\nBend the line")
  expect tab.texts(css("mark.refused")) == ["sides", "Bend the line"]
  tab.type("Patter", "{above}\nHeads star thru")
  expect tab.texts(css("mark")) == ["Circle left", "Heads star thru"]
}

test "a name is marked only with a call that it takes, and twice is underlined with its call" {
  tab = open_with(
    "Girls, turn back\nGirls! U-turn back\nHeads square thru (4), meet the sides, dosado\nStar thru twice\nSeparate"
  )
  expect tab.texts(css("mark.danced"))
    == ["Girls, turn back", "Girls! U-turn back", "Heads square thru (4)", "dosado"]
  expect tab.texts(css("#line-1 .gloss")) == ["Girls U-turn back"]
  expect drawing(tab, "#line-1") == "G3^ B3v / B4> G2> / G4< B2< / B1^ G1v"
  expect tab.texts(css("mark.refused")) == ["Star thru twice"]
  expect tab.texts(css("mark.unreached")) == ["Separate"]
  expect tab.texts(css(".beats small")) == ["2", "4", "20"]
  expect tab.count(css(".line .diagram")) == 3
}

test "couples who are named by number are marked without their note, and keep working" {
  tab = open_with("Couples #2 and #4, [wait for it]\nsquare thru (3)\npartner trade")
  expect tab.texts(css("mark.danced")) == ["Couples #2 and #4", "square thru (3)", "partner trade"]
  expect tab.texts(css(".gloss"))[1..] == ["Sides square thru three", "Sides partner trade"]
  expect tab.texts(css(".beats b")) == ["8", "4"]
  expect drawing(tab, "#line-3") == at_home and tab.is_visible("Everybody’s home")
}

test "the run in a trade and run is highlighted, counted and refused as a call of its own" {
  tab = open_with("Heads square thru, swing thru\nBoys trade and run")
  expect tab.texts(css("#line-2 mark.danced")) == ["Boys trade", "and run"]
  expect tab.texts(css("#line-2 .gloss")) == ["Boys trade · Boys run"]
  expect tab.texts(css(".totals dd"))[..2] == ["4", "24"]
  expect drawing(tab, "#line-2") == "B4> B3> / G3> G2> / G4< G1< / B1< B2<"

  tab.type("Patter", "Heads square thru, veer left\nHeads trade and run")
  expect tab.texts(css("mark.refused")) == ["and run"] and tab.count(css("#line-2 .diagram")) == 0
  expect tab.texts(css("#line-2 .gloss"))
    == ["Each half of a line needs exactly one dancer who’s named."]
}

test "the running total counts both calls of a trade and run that has a note in it" {
  tab = open_with("Heads square thru, swing thru\nBoys trade [slowly] and then run\nFerris wheel")
  expect tab.texts(css(".beats small")) == ["16", "24", "30"]
  expect drawing(tab, "#line-3") == "B1> B2> G3< G2< / G4> G1> B4< B3<"
}

test "the small print names the girls just when they roll away across the corners" {
  tab = open_with("Circle left{", ladies rollaway".repeat(4)}")
  expect tab.texts(css(".gloss"))
    == ["Circle left · Rollaway · Girls rollaway · Rollaway · Girls rollaway"]
  expect tab.texts(css(".beats b")) == ["32"]
  expect drawing(tab, "#line-1") == "G1v B1v / B2> G4< / G2> B4< / B3^ G3^"
}
