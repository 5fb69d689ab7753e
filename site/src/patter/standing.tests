import ../dance/calls { Call }
import ../dance/floor { Facing, Shape, Stance, squared_up }
import ../dance/perform { perform }
import ../dance/search { ways_to_each_likeness }
import ./call_book { possible_steps }

// Returns each way that dancers can face in a shape. Opposites mirror each other, as in any script.
pub fn every_facing(shape: Shape) -> List<Formation> {
  List.filled_by(256, code => {
    stances = List.filled_by(8, place => {
      turns = (code >> (place % 4 * 2)) + place / 4 * 2
      Stance { spot: shape.spot(place), facing: Facing.north.turned(turns) }
    })

    Formation.from(stances) else panic("they fill the shape")
  })
}

fn can_dance(formation: Formation, step: Step) -> Bool {
  _ = perform(formation, step) catch _ { return false }
  true
}

test "a facing call that names nobody is the centers' just where only they could pass thru" {
  for formation in every_facing(each(Shape.square, Shape.wide, Shape.tall)) {
    now = Standing { formation, working: :everybody }
    is_theirs = can_dance(formation, Step { who: :centers, call: :pass_thru })
      and not can_dance(formation, Step { who: :ends, call: :pass_thru })
    offered = possible_steps(now)
    for call in Call.all {
      step = now.step_for(Order { call })
      expect step.who == if is_theirs and call.reach == :across { :centers } else { :everybody }
      expect offered.has(step) == can_dance(formation, step)
      for who in [Who.everybody, Who.heads, Who.ends] {
        expect now.step_for(Order { who, call }).who == who
      }
    }
  }
}

fn obeying(now: Standing, order: Order) -> (Formation, Int)? {
  done = perform(now.formation, now.step_for(order)) catch _ { return none }
  (done.after, done.beats)
}

// Returns the ring with each girl a place to her left and each boy a place to his right, or none
// unless they're a ring of boys and girls in turn, facing in.
fn girls_moved_left(ring: Formation) -> Formation? {
  var stances = List<Stance>()
  for dancer in Dancer.all {
    is_in_ring = ring.stance(dancer) == squared_up(ring.place(dancer))
    if not is_in_ring or ring.neighbor(dancer, 1).is_boy == dancer.is_boy { return none }
    stances.push(squared_up(ring.place(dancer) + if dancer.is_boy { 1 } else { -1 }))
  }

  Formation.from(stances)
}

test "girls who are named in a ring always roll to their left, and no other rollaway heeds a name" {
  set_time_limit(5m)
  var rings = 0
  for (_, formation) in ways_to_each_likeness() {
    for working in [Who.everybody, if formation.shape == :square { :heads } else { :centers }] {
      now = Standing { formation, working }
      unnamed = obeying(now, Order { call: :rollaway })
      expect obeying(now, Order { who: :boys, call: :rollaway }) == unnamed
      by_girls = obeying(now, Order { who: :girls, call: :rollaway })
      if working == :everybody and girls_moved_left(formation) is some(rolled) {
        expect by_girls == some((rolled, 4))
        rings += 1
      } else {
        expect by_girls == unnamed
      }
    }
  }

  expect rings > 0
}
