import ../dance/calls { Call }
import ../dance/floor { Shape, Stance, squared_up }
import ../helpers/formations { every_facing }
import ../helpers/reachable { ways_to_each_likeness }
import ../helpers/steps { verdict }
import ./call_book { possible_steps }

test "a facing call that names nobody is the centers' just where only they could pass thru" {
  for formation in every_facing(each(Shape.square, Shape.wide, Shape.tall)) {
    now = Standing { formation, working: :everybody }
    is_theirs = verdict(formation, Step { who: :centers, call: :pass_thru }) is :danced(_, _)
      and verdict(formation, Step { who: :ends, call: :pass_thru }) is :refused(_)
    offered = possible_steps(now)
    for call in Call.all {
      step = now.step_for(Order { call })
      expect step.who == if is_theirs and call.reach == :across { :centers } else { :everybody }
      expect offered.has(step) == (verdict(formation, step) is :danced(_, _))
      for who in [Who.everybody, Who.heads, Who.ends] {
        expect now.step_for(Order { who, call }).who == who
      }
    }
  }
}

// Returns the ring with each girl a place to her left and each boy a place to his right, or none
// unless they're a ring of boys and girls in turn, facing in.
fn girls_moved_left(ring: Formation) -> Formation? {
  var stances = List<Stance>()
  for dancer in Dancer.all {
    is_in_ring = ring.stance(dancer) == squared_up(ring.place(dancer))
    if not is_in_ring or ring.neighbor(dancer, 1).is_boy == dancer.is_boy { return none }
    stances.push(squared_up(ring.place(dancer) + if dancer.is_boy { 1 } else { -1 }))
  }

  Formation.from(stances)
}

test "girls who are named in a ring always roll to their left, and no other rollaway heeds a name" {
  set_time_limit(5m)
  var rings = 0
  for (_, formation) in ways_to_each_likeness() {
    for working in [Who.everybody, if formation.shape == :square { :heads } else { :centers }] {
      now = Standing { formation, working }
      unnamed = verdict(formation, now.step_for(Order { call: :rollaway }))
      expect verdict(formation, now.step_for(Order { who: :boys, call: :rollaway })) == unnamed
      by_girls = verdict(formation, now.step_for(Order { who: :girls, call: :rollaway }))
      if working == :everybody and girls_moved_left(formation) is some(rolled) {
        expect by_girls == :danced(rolled, 4)
        rings += 1
      } else {
        expect by_girls == unnamed
      }
    }
  }

  expect rings > 0
}
