import ../patter/sheet { beats, danced, dancers, drawn }
import ../patter/standing { every_facing }
import ./calls { Call, Step, Who }
import ./floor { Shape, Spot, Stance }
import ./formation { Formation }
import ./perform { perform }
import ./waves { refusal, to_box, to_lines, to_waves, two_faced }

test "a swing thru and a run make two-faced lines, and after a ferris wheel the centers pass thru" {
  script = "Heads square thru, swing thru, boys run\nFerris wheel, pass thru"
  expect drawn(script) == [two_faced, drawn(to_box)[0]] and beats(script) == [20, 8]
  expect dancers(script) == [:heads, :everybody, :boys, :everybody, :centers]
}

test "centers who trade don't take the next call" {
  script = "{to_waves}, centers trade, pass thru"
  expect drawn(script) == ["G4< B4> G1< B3> / B1< G3> B2< G2>"] and beats(script) == [18]
  expect dancers("{to_lines}, centers trade, U-turn back")[2..] == [:centers, :everybody]
  expect dancers("Heads pass thru, heads trade, U-turn back") == [:heads, :heads, :everybody]
}

test "a run or a trade says what it needs" {
  expect refusal("{to_box}, veer left", "heads run") == :not_one_runner
  expect refusal(to_waves, "everybody run") == :not_one_runner
  expect refusal(to_waves, "everybody trade") == :not_two_traders
  expect refusal(to_box, "boys run") == :not_in_lines
  expect refusal("", "Boys trade") == :not_side_by_side
}

// Returns each way that lines can face, with the boys and the heads in several places.
pub fn all_lines() -> List<Formation> {
  facing = [Shape.wide, Shape.tall].flat_map(every_facing).filter(set => set.is_in_lines())
  orders = [[0, 1, 2, 3], [1, 0, 2, 3], [0, 2, 1, 3], [1, 2, 3, 0], [2, 1, 0, 3]]
  facing.flat_map(set => orders.map(order => {
    stances = List.filled_by(8, i => set.stance(Dancer.all[order[i % 4] + i / 4 * 4]))
    Formation.from(stances) else panic("they have the same spots")
  }))
}

fn stances_after(set: Formation, step: Step) -> List<Stance>? {
  done = perform(set, step) catch _ { return none }
  Dancer.all.map(dancer => done.after.stance(dancer))
}

// Returns which line a spot is in, and how far along it.
fn line_and_place(set: Formation, spot: Spot) -> (Int, Int) {
  if set.shape == :wide { (spot.y, spot.x) } else { (spot.x, spot.y) }
}

// A run or a trade, in the ticket's words.
fn model(set: Formation, step: Step) -> List<Stance>? {
  var stances = Dancer.all.map(dancer => set.stance(dancer))
  named = Dancer.all.filter(dancer => group.is_named(set, dancer, step.who))
  for dancer in named {
    stances[Int(dancer)].facing = set.stance(dancer).facing.turned(2)
  }

  for (line, half) in [(-1, -1), (-1, 1), (1, -1), (1, 1)] {
    pair = Dancer.all.filter(dancer => {
      (own_line, place) = line_and_place(set, set.stance(dancer).spot)
      own_line == line and if step.call == :run { place * half > 0 } else { named.has(dancer) }
    })

    [one, other] = pair else return none
    if step.call == :run and pair.count(dancer => named.has(dancer)) != 1 { return none }
    stances[Int(one)].spot = set.stance(other).spot
    stances[Int(other)].spot = set.stance(one).spot
  }

  stances
}

test "in lines that face any way, a run or a trade does what its definition says" {
  call = each(Call.run, Call.trade)
  for set in all_lines() {
    for who in Who.all {
      expect stances_after(set, Step { who, call }) == model(set, Step { who, call })
    }
  }
}

test "outside lines, a trade is a partner trade and a run is refused" {
  for set in every_facing(each(Shape.square, Shape.wide, Shape.tall)) {
    if set.is_in_lines() { continue }
    for who in Who.all {
      expect stances_after(set, Step { who, call: :trade })
        == stances_after(set, Step { who, call: :partner_trade })
      expect stances_after(set, Step { who, call: :run }) is none
    }
  }
}
