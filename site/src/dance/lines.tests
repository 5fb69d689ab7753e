import ../helpers/formations { all_lines, every_facing }
import ../helpers/scripts {
  beats, dancers, drawn, refusal, to_box, to_lines, to_two_faced, to_waves, two_faced,
}
import ../helpers/steps { verdict }
import ../patter/endings { ends_at_home }
import ./calls { Call, Step, Who }
import ./floor { Shape, Spot }

test "a swing thru and a run make two-faced lines, and after a ferris wheel the centers pass thru" {
  script = "Heads square thru, swing thru, boys run\nFerris wheel, pass thru"
  expect drawn(script) == [two_faced, drawn(to_box)[0]] and beats(script) == [20, 8]
  expect dancers(script) == [:heads, :everybody, :boys, :everybody, :centers]
}

test "a run or a trade says what it needs" {
  expect refusal("{to_box}, veer left", "heads run") == :not_one_runner
  expect refusal(to_waves, "everybody run") == :not_one_runner
  expect refusal(to_waves, "everybody trade") == :not_two_traders
  expect refusal(to_box, "boys run") == :not_in_lines
  expect refusal("", "Boys trade") == :not_side_by_side
}

test "couples circulate, and then wheel and deal" {
  script = "{to_two_faced}, couples circulate, wheel and deal"
  expect drawn(script) == ["B3> G4< B2> G3< / G1> B4< G2> B1<"] and beats(script) == [26]
}

test "waves circulate and trade their way to a right and left grand" {
  script = "{to_lines}, pass the ocean, swing thru, all eight circulate, girls trade"
  expect drawn(script) == ["G2^ B2v B1^ G1v / G3^ B3v B4^ G4v"] and beats(script) == [32]
  expect ends_at_home("{script}, right and left grand, promenade")
}

test "only those who are named circulate, and the next call is everybody's" {
  expect drawn("{to_waves}, {each("ends", "boys")} circulate")
    == ["B1> B4> / G3< G2< / G4> G1> / B2< B3<"]
  expect drawn("{to_waves}, centers circulate") == ["B4> B3> / G2< G1< / G3> G4> / B1< B2<"]
  expect dancers("{to_waves}, centers circulate, pass thru")[2..] == [:centers, :everybody]
}

test "a circulate says what it needs" {
  expect refusal(to_waves, "heads circulate") == :collision
  expect refusal(to_waves, "couples circulate") == :not_two_faced
  for figure in ["", to_box, to_lines, "{to_lines}, centers U-turn back"] {
    expect refusal(figure, "circulate") == :no_path_to_circulate
  }
}

// Returns which line a spot is in, and how far along it.
fn line_and_place(set: Formation, spot: Spot) -> (Int, Int) {
  if set.shape == :wide { (spot.y, spot.x) } else { (spot.x, spot.y) }
}

// A run or a trade, straight from its definition: two dancers swap spots, and those who are named
// turn around.
fn model(set: Formation, step: Step) -> Formation? {
  var stances = Dancer.all.map(dancer => set.stance(dancer))
  named = Dancer.all.filter(dancer => group.is_named(set, dancer, step.who))
  for dancer in named {
    stances[Int(dancer)].facing = set.stance(dancer).facing.turned(2)
  }

  for (line, half) in [(-1, -1), (-1, 1), (1, -1), (1, 1)] {
    pair = Dancer.all.filter(dancer => {
      (own_line, place) = line_and_place(set, set.stance(dancer).spot)
      own_line == line and if step.call == :run { place * half > 0 } else { named.has(dancer) }
    })

    [one, other] = pair else return none
    if step.call == :run and pair.count(dancer => named.has(dancer)) != 1 { return none }
    stances[Int(one)].spot = set.stance(other).spot
    stances[Int(other)].spot = set.stance(one).spot
  }

  Formation.from(stances) else panic("they have the same spots")
}

test "in lines that face any way, a run or a trade does what its definition says" {
  call = each(Call.run, Call.trade)
  for set in all_lines() {
    for who in Who.all {
      expect verdict(set, Step { who, call }).formation() == model(set, Step { who, call })
    }
  }
}

test "outside lines, a trade is a partner trade and a run is refused" {
  for set in every_facing(each(Shape.square, Shape.wide, Shape.tall)) {
    if set.is_in_lines() { continue }
    for who in Who.all {
      expect verdict(set, Step { who, call: :trade })
        == verdict(set, Step { who, call: :partner_trade })
      expect verdict(set, Step { who, call: :run }) is :refused(_)
    }
  }
}
