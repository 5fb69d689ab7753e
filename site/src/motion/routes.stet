// Works out the way that each dancer takes through a call, for the dance floor to show.
import ../dance/formation { Dancer }
import ../dance/moves { Hold, Track, Walk }
import ../dance/perform { Performance }
import ./curve { Pose }
import ./footwork

const middle = Pose { x: 0.0, y: 0.0, heading: 0.0 }

pub fn route(done: Performance, dancer: Dancer) -> List<Pose> {
  move = done.moves[Int(dancer)]
  ready = done.ready.stance(dancer)
  var poses: List<Pose> = [Pose.from(done.before.stance(dancer))]
  if needs_room(done) {
    poses += spread_out(done, dancer)
  } else if move is :round(:promenade, from, to) {
    // A couple that faces out sets off from where it stands, and doesn't stop to wheel around.
    ahead = done.before.place(dancer) - done.ready.place(dancer)
    poses += going_round(:promenade, from + (ahead + 4).floor_mod(8) - 4, to, dancer.is_boy)
  } else if done.ready == done.before or move == :stand {
    poses += between(done, dancer)
  } else if done.before.is_in_lines() {
    // Waves don't back out to begin, since they're already halfway past each other.
    poses += between(done, dancer)[1..]
  } else {
    poses += [Pose.from(ready)] + between(done, dancer)
  }

  if move.end(ready) != done.after.stance(dancer) { poses.push(Pose.from(move.end(ready))) }
  poses.push(Pose.from(done.after.stance(dancer)))
  turn_the_short_way(edit poses)
  poses
}

fn between(done: Performance, dancer: Dancer) -> List<Pose> {
  start = Pose.from(done.ready.stance(dancer))
  match done.moves[Int(dancer)] {
    // Those who stand still step in, to let the others promenade behind them.
    :stand if done.step.call == :promenade =>
      List.filled(5, middle.out(middle.bearing_to(start), 1.45, start.heading))
    :stand => []
    :walk(walk) if done.step.call == :dosado_to_a_wave =>
      walking(start, :dosado) + [start] + walking(start, walk)
    :walk(walk) => walking(start, walk, has_room: done.ready.shape == :square)
    :mirrored(walk) => walking(start, walk, side: -1.0)
    :circle_four(quarters) => circling(start, quarters)
    :round(track, from, to) => going_round(track, from, to, dancer.is_boy)
    :turn(hold, mate, _) => {
      leave = Pose.from(done.after.stance(mate)).bearing_to(Pose.from(done.after.stance(dancer)))
      turning(hold, start, Pose.from(done.ready.stance(mate)), leave)
    }
  }
}

// Whether anyone trades down the middle, past others in their line.
fn needs_room(done: Performance) -> Bool {
  done.step.call == :trade and Dancer.all.any(dancer => {
    done.moves[Int(dancer)] is :walk(walk) | :mirrored(walk)
      and walk.right > 1
      and done.before.stance(dancer).faces_in()
  })
}

// The lines back away from each other to let the traders through.
fn spread_out(done: Performance, dancer: Dancer) -> List<Pose> {
  start = Pose.from(done.before.stance(dancer))
  (dx, dy) = if done.before.shape == :tall { (start.x, 0.0) } else { (0.0, start.y) }
  poses = if done.moves[Int(dancer)] == :stand {
    List.filled(3, start)
  } else {
    between(done, dancer)
  }

  poses.map(pose => Pose { ..pose, x: pose.x + 1.1 * dx, y: pose.y + 1.1 * dy })
}

fn turn_the_short_way(edit poses: List<Pose>) {
  for i in 1..poses.size {
    while poses[i].heading - poses[i - 1].heading > 2.0 { poses[i].heading -= 4.0 }
    while poses[i].heading - poses[i - 1].heading < -2.0 { poses[i].heading += 4.0 }
  }
}

// `side` is -1 for a walk that's mirrored.
fn walking(start: Pose, walk: Walk, has_room: Bool = false, side: F64 = 1.0) -> List<Pose> {
  footwork.waypoints(walk, has_room).map(((right, forward, turn)) => {
    ahead = start.out(start.heading, 2.0 * forward, start.heading)
    ahead.out(start.heading + 1.0, 2.0 * side * right, start.heading + side * turn)
  })
}

fn circling(start: Pose, quarters: Int) -> List<Pose> {
  List.filled_by(2 * quarters.abs() - 1, i => {
    bearing = middle.bearing_to(start) + F64(i + 1) * if quarters < 0 { 0.5 } else { -0.5 }
    middle.out(bearing, 1.4, bearing + 2.0)
  })
}

fn going_round(track: Track, from: Int, to: Int, is_boy: Bool) -> List<Pose> {
  legs = if track == :weave { 8 } else { max((to - from).abs(), 2) }
  onward = if to < from { 1.0 } else { -1.0 }
  List.filled_by(legs - 1, i => {
    place = F64(from) + F64((to - from) * (i + 1)) / F64(legs)
    bearing = 2.25 - place / 2.0
    turn = if track == :circle { 1.5 } else { 1.0 }
    middle.out(bearing, radius(track, is_boy, i % 4), bearing + onward * turn)
  })
}

// In a weave, boys and girls take turns on the inside.
table radius(track: Track, is_boy: Bool, leg: Int) -> F64 {
  :star      | _     | _ => 1.1
  :promenade | true  | _ => 2.55
  :promenade | false | _ => 3.7
  :weave     | true  | 0 => 2.4
  :weave     | false | 0 => 3.6
  :weave     | true  | 2 => 3.6
  :weave     | false | 2 => 2.4
  _          | _     | _ => 3.0
}

// A swing goes on until each dancer is on the side that they `leave` from.
fn turning(hold: Hold, start: Pose, mate: Pose, leave: F64) -> List<Pose> {
  pivot = Pose { x: (start.x + mate.x) / 2.0, y: (start.y + mate.y) / 2.0, heading: 0.0 }
  first = pivot.bearing_to(start)
  legs = if hold == :swing { 7 } else { 3 }
  sweep = if hold == :swing { 4.0 + (leave - first + 4.0) % 4.0 } else { 3.0 }
  List.filled_by(legs, i => {
    gone = sweep * F64(i + 1) / F64(legs)
    match hold {
      :left_arm => pivot.out(first - gone, 0.62, first - gone - 1.0)
      :swing => pivot.out(first + gone, 0.58, first + gone + 1.4)
      :back_to_back => pivot.out(first + gone, 0.62, first + 2.0)
    }
  })
}
