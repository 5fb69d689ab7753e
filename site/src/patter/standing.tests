// Who takes a call that names nobody, or that names the boys or girls.
import ../dance/calls { Call }
import ../dance/floor { Shape, Stance, squared_up }
import ../helpers/formations { every_facing }
import ../helpers/reachable { ways_to_each_likeness }
import ../helpers/sayings { every_call }
import ../helpers/scripts {
  beats, danced, dancers, drawn, to_lines, to_the_dive, to_waves, underlined,
}
import ../helpers/sketch { sketch }
import ../helpers/steps { verdict }
import ./call_book { possible_steps }

test "named couples keep working until they meet the others" {
  expect dancers("heads pass thru\npartner trade\ncircle left") == [:heads, :heads, :everybody]
  expect dancers("sides promenade halfway, square thru, dosado") == [:sides, :sides, :everybody]
  expect dancers("heads star thru, pass thru, star thru") == [:heads, :centers, :everybody]
  expect dancers("heads pass thru, everybody partner trade") == [:heads, :everybody]
  expect dancers("boys U-turn back, U-turn back") == [:boys, :everybody]
}

test "the centers of lines keep working, though they face out" {
  expect dancers("Heads lead right, circle to a line, centers pass thru, partner trade")[2..]
    == [:centers, :centers]
}

test "in a square that the centers made, two couples keep working under the name that means them" {
  squared = "Heads square thru, dive thru, centers star thru"
  expect dancers("{squared}, pass thru, ends pass thru, partner trade")[3..]
    == [:sides, :ends, :heads]

  // Each of these center couples has a head and a side in it, so the names go by position.
  expect dancers("Swing your corner, heads star thru, star thru, pass thru")[2..]
    == [:centers, :heads]
}

test "centers who trade don't take the next call" {
  script = "{to_waves}, centers trade, pass thru"
  expect drawn(script) == ["G4< B4> G1< B3> / B1< G3> B2< G2>"] and beats(script) == [18]
  expect dancers("{to_lines}, centers trade, U-turn back")[2..] == [:centers, :everybody]
  expect dancers("Heads pass thru, heads trade, U-turn back") == [:heads, :heads, :everybody]
}

test "a circulate or a wheel that names nobody is for all eight, even after the centers' call" {
  call = each("circulate", "couples circulate", "wheel and deal", "ferris wheel")
  expect dancers("{to_waves}, centers U-turn back, {call}")[2..] == [:centers, :everybody]
}

test "after a dive thru, the centers pass thru without being named" {
  script = "{to_the_dive}, pass thru"
  expect drawn(script) == ["B4> G1< B1> G2< / G4> B3< G3> B2<"]
  expect danced(script).last() is some(done) and done.step.who == :centers and done.beats == 2
  again = "Right and left thru, dive thru, pass thru, allemande left, promenade"
  expect drawn("{script}\n{again}")[1] == sketch(home)
}

test "after a dive thru, the centers square thru or star thru just as if they'd been named" {
  script = "{to_the_dive}, square thru three, allemande left, promenade"
  expect drawn(script) == [sketch(home)] and beats(script) == [52]
  expect dancers("{to_the_dive}, star thru, partner trade")[3..] == [:centers, :heads]
}

test "after a dive thru, everybody can't pass thru" {
  script = "Heads square thru, dive thru, everybody pass thru"
  expect underlined(script) == [("everybody pass thru", :not_face_to_face)]
  expect drawn(script) == ["nothing"]
}

test "a facing call that names nobody is the centers' just where only they could pass thru" {
  for formation in every_facing(each(Shape.square, Shape.wide, Shape.tall)) {
    now = Standing { formation, working: :everybody }
    is_theirs = verdict(formation, Step { who: :centers, call: :pass_thru }) is :danced(_, _)
      and verdict(formation, Step { who: :ends, call: :pass_thru }) is :refused(_)
    offered = possible_steps(now)
    for call in Call.all {
      step = now.step_for(Order { call })
      expect step.who == if is_theirs and call.reach == :across { :centers } else { :everybody }
      expect offered.has(step) == (verdict(formation, step) is :danced(_, _))
      for who in [Who.everybody, Who.heads, Who.ends] {
        expect now.step_for(Order { who, call }).who == who
      }
    }
  }
}

test "a circle of four isn't danced as a circle of eight" {
  expect drawn("Heads forward and back, circle four to the left halfway")
    == ["G1v B1v / B4> G2< / G4> B2< / B3^ G3^"]
  expect underlined("{to_lines}, circle four left") == [("circle four left", :unknown_call)]
}

test "however a circle of four is said, just those who'd pass thru dance it, if they're four" {
  above = each("", "Sides", "Everybody", "Heads dosado,", "{to_lines},", "{to_the_dive},")
  for (said, call) in every_call {
    if call is not some(:circle_left | :circle_right) or not said.contains("four") { continue }
    passing = dancers("{above} pass thru")[danced(above).size..]
    expect dancers("{above} {said}")[danced(above).size..]
      == passing.filter(who => who != :everybody)
  }
}

test "boys who are told to swing bring their partners" {
  expect dancers("gents swing your corner, ladies rollaway") == [:everybody, :everybody]
}

test "boys or girls bring their partners to each call that takes two" {
  call = each(
    "swing your partner",
    "swing your corner",
    "allemande left",
    "dosado your partner",
    "dosado your corner",
    "rollaway",
  )
  expect dancers("{each("Boys", "Girls")} {call}") == [:everybody]
}

test "a second ladies rollaway in a circle takes each girl on to the next boy" {
  twice = "Circle left, ladies rollaway, circle left, ladies rollaway"
  expect drawn(twice) == ["G4v B2v / B3> G3< / G1> B1< / B4^ G2^"] and beats(twice) == [40]
  expect dancers(twice) == [:everybody, :everybody, :everybody, :everybody]
  expect danced(twice).map(done => done.step.across_corners) == [false, false, false, true]
  opener = "Four ladies chain, {twice}, circle left, allemande left, promenade"
  expect drawn(opener) == [sketch(home)]
  expect drawn("Circle left, rollaway, circle left, rollaway") == [sketch(home)]
}

// Returns the ring with each girl a place to her left and each boy a place to his right, or none
// unless they're a ring of boys and girls in turn, facing in.
fn girls_moved_left(ring: Formation) -> Formation? {
  var stances = List<Stance>()
  for dancer in Dancer.all {
    is_in_ring = ring.stance(dancer) == squared_up(ring.place(dancer))
    if not is_in_ring or ring.neighbor(dancer, 1).is_boy == dancer.is_boy { return none }
    stances.push(squared_up(ring.place(dancer) + if dancer.is_boy { 1 } else { -1 }))
  }

  Formation.from(stances)
}

test "girls who are named in a ring always roll to their left, and no other rollaway heeds a name" {
  set_time_limit(5m)
  var rings = 0
  for (_, formation) in ways_to_each_likeness() {
    for working in [Who.everybody, if formation.shape == :square { :heads } else { :centers }] {
      now = Standing { formation, working }
      unnamed = verdict(formation, now.step_for(Order { call: :rollaway }))
      expect verdict(formation, now.step_for(Order { who: :boys, call: :rollaway })) == unnamed
      by_girls = verdict(formation, now.step_for(Order { who: :girls, call: :rollaway }))
      if working == :everybody and girls_moved_left(formation) is some(rolled) {
        expect by_girls == :danced(rolled, 4)
        rings += 1
      } else {
        expect by_girls == unnamed
      }
    }
  }

  expect rings > 0
}
