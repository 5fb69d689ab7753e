import ../helpers/sketch { sketch }

test "at home the first couple has its back to the caller, and each girl is on her boy's right" {
  expect sketch(home) == "G3v B3v / B4> G2< / G4> B2< / B1^ G1^"
  expect home.shape == :square
  expect home.dancer_at(home.stance(:boy_2).toward(right: 1)) == :girl_2
}

test "neighbors are counted counterclockwise, and wrap around" {
  expect home.neighbor(:boy_1, 1) == :girl_1
  expect home.neighbor(:boy_1, -1) == :girl_4
}

test "there's no formation with a dancer missing, a spot shared or a ragged shape" {
  expect Formation.from(home.stances[..7]) is none
  expect Formation.from(home.stances[..7] + [squared_up(0)]) is none
  stray = Stance { spot: Spot { x: 1, y: 1 }, facing: :north }
  expect Formation.from(home.stances[..7] + [stray]) is none
}
