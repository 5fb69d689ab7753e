import ../dance/calls { Call }
import ../dance/floor { Facing, Shape, Stance }
import ../dance/perform { perform }
import ./call_book { possible_steps }

// Returns each way that dancers can face in a shape. Opposites mirror each other, as in any script.
pub fn every_facing(shape: Shape) -> List<Formation> {
  List.filled_by(256, code => {
    stances = List.filled_by(8, place => {
      turns = (code >> (place % 4 * 2)) + place / 4 * 2
      Stance { spot: shape.spot(place), facing: Facing.north.turned(turns) }
    })

    Formation.from(stances) else panic("they fill the shape")
  })
}

fn can_dance(formation: Formation, step: Step) -> Bool {
  _ = perform(formation, step) catch _ { return false }
  true
}

test "a facing call that names nobody is the centers' just where only they could pass thru" {
  for formation in every_facing(each(Shape.square, Shape.wide, Shape.tall)) {
    now = Standing { formation, working: :everybody }
    is_theirs = can_dance(formation, Step { who: :centers, call: :pass_thru })
      and not can_dance(formation, Step { who: :ends, call: :pass_thru })
    offered = possible_steps(now)
    for call in Call.all {
      step = now.step_for(Order { call })
      expect step.who == if is_theirs and call.reach == :across { :centers } else { :everybody }
      expect offered.has(step) == can_dance(formation, step)
      for who in [Who.everybody, Who.heads, Who.ends] {
        expect now.step_for(Order { who, call }).who == who
      }
    }
  }
}
