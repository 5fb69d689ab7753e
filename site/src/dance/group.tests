// Who the heads, sides, centers and ends are.
import ../helpers/reachable { ways_to_each_likeness }
import ../helpers/scripts { beats, drawn, underlined }
import ../helpers/steps { every_step, verdict }
import ./perform { perform }

test "the heads are those in the head positions of a square, and elsewhere couples 1 and 3" {
  expect drawn("Circle left a quarter, heads U-turn back")
    == ["G4^ B4^ / B1> G3< / G1> B3< / B2v G2v"]
  expect drawn("Heads lead right, circle to a line, heads U-turn back")
    == ["B3< G2< / G3< B2< / B4> G1> / G4> B1>"]
}

test "after the centers star thru, their name still means them, until all eight take a call" {
  name = each("sides", "centers")
  script = "Heads square thru, dive thru, {name} star thru, {name} right and left thru"
  expect drawn(script) == ["G4v B2v / B1> G1< / G3> B3< / B4^ G2^"] and beats(script) == [28]
  expect drawn("{script}, circle left, heads pass thru")
    == ["B4^ G2^ / B1> G1< / G3> B3< / G4v B2v"]
}

test "a square has centers and ends if the centers made it, but not if the heads did" {
  wheeled = "Heads square thru, right and left thru, veer left, ferris wheel"
  expect drawn("{wheeled}, centers star thru, centers pass thru")
    == ["B1^ G1^ / B4> G2< / G4> B2< / G3v B3v"]
  expect drawn("Heads square thru, pass thru, centers star thru, ends partner trade")
    == ["G2v B4v / B1> G1< / G3> B3< / B2^ G4^"]
  expect underlined("Heads pass thru, centers partner trade")
    == [("centers partner trade", :no_centers)]
}

fn named(set: Formation, who: Who) -> List<Dancer> {
  Dancer.all.filter(dancer => is_named(set, dancer, who))
}

// Returns each step that can be danced and leaves them in a square, with that square.
fn ways_to_a_square(set: Formation) -> List<(Step, Formation)> {
  every_step.filter_map(step => {
    after = try verdict(set, step).formation()
    if after.shape == :square { some((step, after)) } else { none }
  })
}

// Checks who each name means in a square. `four` are its centers, if it has any.
fn expect_names(square: Formation, four: [Dancer]) {
  is_by_number = Set.of(four.map(dancer => dancer.couple)).size == 2
    and Set.of(four.map(dancer => dancer.couple % 2)).size == 1
  for dancer in Dancer.all {
    is_a_head = if is_by_number {
      dancer.couple % 2 == 1
    } else {
      square.place(dancer) is 0 | 1 | 4 | 5
    }

    expect is_named(square, dancer, :heads) == is_a_head
    expect is_named(square, dancer, :sides) != is_a_head
  }

  for who in [Who.centers, Who.ends] {
    step = Step { who, call: :u_turn_back }
    if four.is_empty() {
      expect perform(square, step) fails Obstacle.no_centers
    } else {
      turned = Dancer.all.filter(it => perform(square, step).after.stance(it) != square.stance(it))
      expect turned == Dancer.all.filter(dancer => four.has(dancer) == (who == :centers))
    }
  }
}

test "a square that the centers made keeps their names through any call but one for all eight" {
  set_time_limit(10m)
  var made = 0
  for (_, set) in ways_to_each_likeness() {
    if set.shape == :square { continue }
    for (step, square) in ways_to_a_square(set) {
      four = named(set, :centers)
      if step.who == :everybody {
        expect_names(square, [])
        continue
      }

      expect named(set, step.who) == four
      expect_names(square, four)
      made += 1
      if step.who != :centers { continue }
      for (next, after) in ways_to_a_square(square) {
        expect_names(after, if next.who == :everybody { [] } else { four })
      }
    }
  }

  expect made > 1000
}

test "no call gives centers to a square that has none" {
  set_time_limit(5m)
  for (_, set) in ways_to_each_likeness() {
    if set.shape != :square or not named(set, :centers).is_empty() { continue }
    for (_, after) in ways_to_a_square(set) { expect_names(after, []) }
  }
}
