import ./calls { Step, can_shorten }
import ./figures
import ./floor { Shape, Stance }
import ./formation { Dancer, Formation }
import ./group { Group, gather, is_named }
import ./moves { Move }
import ./obstacles { Obstacle }

const beats_to_step_in = 2

// A step that has been danced. Each of `Dancer.all` has a move, which begins from `ready`.
pub data Performance {
  step: Step,
  before: Formation,
  ready: Formation,
  moves: List<Move>,
  after: Formation,
  beats: Int,
}

pub fn perform(before: Formation, step: Step) -> Performance fails Obstacle {
  claim if succeeds { result.before == before and result.step == step }

  // A run or a trade in lines, or a swing thru from waves, takes nobody out of their own line.
  claim if succeeds and before.is_in_lines() and step.call is :run | :trade | :swing_thru {
    every dancer: Dancer {
      is_same_row(before.shape, before.stance(dancer), result.after.stance(dancer))
    }
  }

  // A square's centers are the four who were the centers before the call, unless all eight took it.
  claim if succeeds and result.after.shape == :square and step.who != :everybody {
    every dancer: Dancer {
      is_named(result.after, dancer, :centers) == is_named(before, dancer, :centers)
    }
  }

  if not can_shorten(step.call, step.quarters) { fail Obstacle.odd_amount }
  if step.call.reach == :whole_set and step.who != :everybody {
    fail if makes_one_wave(before, step) { Obstacle.one_wave } else { Obstacle.takes_all_eight }
  }

  dancing = gather(before, step)
  moves = Dancer.all.map(dancer => move_for(dancing, dancer, step))
  ready = dancing.formation
  reached = finish(dancing, moves)
  after = if step.who == :everybody { reached } else { reached.keeping_centers(before) }
  steps_in = before.shape == :square and ready != before
  beats = beats_for(step, moves) + if steps_in { beats_to_step_in } else { 0 }
  Performance { step, before, ready, moves, after, beats }
}

spec fn is_same_row(shape: Shape, one: Stance, other: Stance) -> Bool {
  if shape == :wide { one.spot.y == other.spot.y } else { one.spot.x == other.spot.x }
}

// Whether a step has two couples who face across the middle make a wave by themselves.
fn makes_one_wave(before: Formation, step: Step) -> Bool {
  if not step.call.makes_wave() { return false }

  // They'd step in from the square as they do to pass thru.
  four = gather(before, Step { who: step.who, call: :pass_thru }) catch _ { return false }
  four.members.all(dancer => {
    _ = four.opposite(dancer) catch _ { return false }
    four.formation.stance(dancer).spot.is_in_middle()
  })
}

// A circle of four is half as far around as a circle of eight, and a promenade takes as long as
// its distance.
fn beats_for(step: Step, moves: [Move]) -> Int {
  match moves.first_where(move => move != :stand) {
    none => 0
    some(:circle_four(_)) => step.call.beats * step.quarters / 8
    some(:round(:promenade, from, to)) => step.call.beats * (to - from) / 8
    else => step.call.beats * step.quarters / 4
  }
}

fn move_for(dancing: Group, dancer: Dancer, step: Step) -> Move {
  claim if succeeds
      and dancing.formation.is_in_lines()
      and step.call is :run | :trade | :swing_thru {
    result.is_sideways()
  }

  has_part = dancing.members.has(dancer) or step.call == :run
  if has_part { figures.part(dancing, dancer, step) } else { :stand }
}

fn finish(dancing: Group, moves: [Move]) -> Formation {
  spec set = dancing.formation
  claim if succeeds and set.is_in_lines() and (every move in moves { move.is_sideways() }) {
    every dancer: Dancer {
      is_same_row(set.shape, set.stance(dancer), result.stance(dancer))
    }
  }

  var stances = Dancer.all.map(dancer => moves[Int(dancer)].end(dancing.formation.stance(dancer)))
  reached = Formation.from(stances) else fail Obstacle.collision
  prove if set.is_in_lines() and (every move in moves { move.is_sideways() }) {
    every dancer: Dancer { reached.is_in_line(dancer) == reached.is_in_line(:boy_1) }
  }

  if not rejoins_square(reached, dancing.members) { return reached }
  for dancer in dancing.members {
    edit stance = stances[Int(dancer)]
    stance.spot = stance.toward(forward: if stance.faces_in() { -1 } else { 1 })
  }

  Formation.from(stances) else fail Obstacle.collision
}

// Four who have danced in the middle step out to the empty sides of the square, unless they're in
// a column with the others. So heads who pass thru go all the way across, but after a star thru
// they stay where they are.
fn rejoins_square(reached: Formation, members: [Dancer]) -> Bool {
  claim if result {
    any dancer: Dancer { not reached.is_in_line(dancer) }
  }

  claim if result {
    every dancer in members { reached.is_in_line(dancer) }
  }

  // Whoever isn't a center is in a column, and there's always someone like that.
  proof formation.someone_is_outside(reached)
  reached.shape != :square and Dancer.all.all(dancer => {
    is_inside = reached.stance(dancer).spot.is_in_middle()
    members.has(dancer) == is_inside and reached.is_in_line(dancer) == is_inside
  })
}
