import ../patter/sheet { follow }

fn names(script: Str) -> List<Text> {
  follow(script).filter_map(line => line.after.map(it => Text(name_of(it.formation))))
}

test "formations have the names that callers give them" {
  expect names("\nrollaway\nheads pass thru") == ["Home", "Square", "Square, some facing out"]
  expect names("heads star thru\npass thru\npass thru\ncenters U-turn back")
    == ["Double pass thru", "Eight chain thru", "Trade by", "Completed double pass thru"]
  expect names("sides lead right, circle to a line\npass thru\ncenters partner trade\nstar thru")
    == ["Facing lines", "Lines facing out", "Lines, facing both ways", "T-bone"]
}

test "waves are named by the hand that the ends hold, and two-faced lines either way round" {
  lines = "{each("heads", "sides")} lead right, circle to a line"
  expect names("{lines}, girls U-turn back\nU-turn back\ncenters U-turn back\nall U-turn back")
    == ["Right-hand waves", "Left-hand waves", "Two-faced lines", "Two-faced lines"]
}
