// Each of these is under "Limits" in README.md, so mending one means taking it off that list.
import ../helpers/scripts { beats, danced, dancers, drawn, outcomes, to_lines, underlined }

fn expect_heard_as(said: Str, heard: Str) {
  expect (said, danced(said)) == (said, danced(heard)) and underlined(said) == []
}

test "a call that the page has no words for is filler" {
  expect outcomes("Courtesy turn, extend, hinge, circle into a line, four gals chain") == []
  expect outcomes("Step up to a wave\nMake a left-handed wave") == []
}

test "a mark or a word in the way makes filler of a call" {
  expect outcomes("Circle slowly left\nSides, do the same\nHeads! Turn back") == []
  expect outcomes("Centers: trade. Four ladies, chain") == []
  expect_heard_as("{to_lines}, boys trade, and run", "{to_lines}, boys trade")
  expect_heard_as("Dosado, all the way around to a wave", "Dosado")
}

test "a change to a call that the page doesn't know is dropped" {
  expect_heard_as("{to_lines}, boys run left", "{to_lines}, boys run")
  expect_heard_as("Head ladies chain over and back", "Head ladies chain")
  expect_heard_as("Heads square thru, half swing thru", "Heads square thru, swing thru")
  expect beats("Heads square thru, make a wave, U-turn back\nStep to a right-hand wave")[1] == 0
}

test "a count or a fraction in other words is dropped" {
  expect_heard_as("Circle left a third", "Circle left")
  expect_heard_as("Promenade a half", "Promenade")
  expect_heard_as("Heads square thru, go three", "Heads square thru")
  expect_heard_as("Heads square thru 3/4ths", "Heads square thru")
  expect_heard_as("Heads 3/4 square thru", "Heads square thru")
  expect_heard_as("Heads square thru four hands around twice", "Heads square thru")
}

test "a name can be lost, so that all eight dance" {
  expect_heard_as("Boys only U-turn back", "U-turn back")
  expect_heard_as("Now girls, U-turn back", "U-turn back")
  expect_heard_as("Heads, wave at the girls and partner trade", "Partner trade")
  expect_heard_as("Side two partner trade", "Partner trade")
  expect dancers("Heads pass thru, y'all partner trade") == [:heads, :everybody]
}

test "couples' numbers go by position when the heads and sides do" {
  turned = "Circle left a quarter"
  expect_heard_as("{turned}, couples 1 and 3 pass thru", "{turned}, heads pass thru")
}

test "after a rollaway at home, a boy's own girl is both his partner and his corner for a swing" {
  for mate in ["partner", "corner"] {
    expect drawn("Rollaway, swing your {mate}")[0].contains("B1^ G1^")
  }
}

test "some good dancing is underlined" {
  expect underlined("Circle left a quarter, heads promenade") == [("heads promenade", :collision)]
  expect underlined("Right and left grand, go halfway round") is [(_, :odd_amount)]
  for call in ["partner trade", "rollaway"] {
    expect underlined("{to_lines}, ends star thru, everybody {call}") is [(_, :not_side_by_side)]
    expect underlined("{to_lines}, ends star thru, ends {call}, centers {call}") == []
  }
}
