import ../helpers/reachable { ways_to_each_likeness }
import ../helpers/steps { every_step, verdict }
import ./perform { perform }

fn named(set: Formation, who: Who) -> List<Dancer> {
  Dancer.all.filter(dancer => is_named(set, dancer, who))
}

// Returns each step that can be danced and leaves them in a square, with that square.
fn ways_to_a_square(set: Formation) -> List<(Step, Formation)> {
  every_step.filter_map(step => {
    after = try verdict(set, step).formation()
    if after.shape == :square { some((step, after)) } else { none }
  })
}

// Checks who each name means in a square. `four` are its centers, if it has any.
fn expect_names(square: Formation, four: [Dancer]) {
  is_by_number = Set.of(four.map(dancer => dancer.couple)).size == 2
    and Set.of(four.map(dancer => dancer.couple % 2)).size == 1
  for dancer in Dancer.all {
    is_a_head = if is_by_number {
      dancer.couple % 2 == 1
    } else {
      square.place(dancer) is 0 | 1 | 4 | 5
    }

    expect is_named(square, dancer, :heads) == is_a_head
    expect is_named(square, dancer, :sides) != is_a_head
  }

  for who in [Who.centers, Who.ends] {
    step = Step { who, call: :u_turn_back }
    if four.is_empty() {
      expect perform(square, step) fails Obstacle.no_centers
    } else {
      turned = Dancer.all.filter(it => perform(square, step).after.stance(it) != square.stance(it))
      expect turned == Dancer.all.filter(dancer => four.has(dancer) == (who == :centers))
    }
  }
}

test "a square that the centers made keeps their names through any call but one for all eight" {
  set_time_limit(10m)
  var made = 0
  for (_, set) in ways_to_each_likeness() {
    if set.shape == :square { continue }
    for (step, square) in ways_to_a_square(set) {
      four = named(set, :centers)
      if step.who == :everybody {
        expect_names(square, [])
        continue
      }

      expect named(set, step.who) == four
      expect_names(square, four)
      made += 1
      if step.who != :centers { continue }
      for (next, after) in ways_to_a_square(square) {
        expect_names(after, if next.who == :everybody { [] } else { four })
      }
    }
  }

  expect made > 1000
}

test "no call gives centers to a square that has none" {
  set_time_limit(5m)
  for (_, set) in ways_to_each_likeness() {
    if set.shape != :square or not named(set, :centers).is_empty() { continue }
    for (_, after) in ways_to_a_square(set) { expect_names(after, []) }
  }
}
