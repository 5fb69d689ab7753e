import ../helpers/reachable { reachable, trails }
import ../helpers/steps { every_step }
import ./floor { Stance }
import ./formation { home }
import ./moves { Move }

// Dances each of the steps that can be danced.
fn wander(steps: [Step]) -> Formation {
  var trail: List<Formation> = [home]
  for step in steps {
    done = perform(trail[trail.size - 1], step) catch _ { continue }
    trail.push(done.after)
  }

  trail[trail.size - 1]
}

test "there's nothing to suggest at home" { expect ways_home(home).is_empty() }

test "being with your partner in the wrong place isn't home, and nor is facing out" {
  expect not wander([Step { call: :circle_left, quarters: 2 }]).is_home()
  expect not wander([Step { call: :u_turn_back }]).is_home()
  expect not wander([Step { call: :four_ladies_chain }]).is_home()
}

test "dancers who face their corners get the usual ending" {
  ways = ways_home(wander(steps_for(:heads, [:square_thru])))
  expect ways[0] == steps_for(:everybody, [:allemande_left, :promenade])
}

test "one call is enough to undo a chain, and the other ways begin differently" {
  chain = steps_for(:heads, [:ladies_chain])
  ways = ways_home(wander(chain))
  expect ways[0] == chain
  expect Set.of(ways.map(way => way[0])).size == 3
}

// The search tells a square from the same one turned a quarter, which only costs it some time.
fn likeness_from_any_wall(set: Formation) -> Int {
  if set.shape != :square { return likeness(set) }
  stances = Dancer.all.map(dancer => Move.circle_four(1).end(set.stance(dancer)))
  min(likeness(set), likeness(Formation.from(stances) else panic("it's still a square")))
}

// Returns whether a finish leads home, and where one call can lead. It leaves out which call, since
// a quarter turn of the set makes the heads the sides.
fn prospects(end: Formation) -> (Bool, List<Int>) {
  next = branches(Trail { steps: [], end }).map(trail => likeness_from_any_wall(trail.end))
  (finishes.any(finish => leads_home(end, finish)), next.sorted())
}

fn stances_in(set: Formation) -> List<Stance> { Dancer.all.map(dancer => set.stance(dancer)) }

test "every formation that a script can reach is just like the others of its likeness" {
  set_time_limit(5m)
  known = Map.of(reachable(), set => (likeness(set), prospects(set)))
  all = trails(every_step, set => (stances_in(set), set.kept_centers))
  for trail in all { expect prospects(trail.end) == known[likeness(trail.end)] }
  expect (Set.of(all.map(trail => stances_in(trail.end))).size, known.size) == (75_264, 10_112)
}

test "nine of the search's calls lead home from any formation that a script can reach" {
  set_time_limit(5m)
  all = reachable()
  next = all.map(end => branches(Trail { steps: [], end }).map(trail => likeness(trail.end)))
  var distance = Map.of(all, set => {
    (likeness(set), finishes.first_where(finish => leads_home(set, finish))?.size else 99)
  })

  for _ in 0..9 {
    for i, set in all {
      code = likeness(set)
      for other in next[i] { distance[code] = min(distance[code], distance[other] + 1) }
    }
  }

  expect all.size > 10_000 and distance.all((_, calls) => calls <= 9)
}

test "the search finds a short way from the middle of a dance" (picks: [u8; 30]) {
  set_time_limit(2m)
  usual = repertoire.filter(step => step.who is :everybody | :centers)
  opening = steps_for(:heads, [:square_thru]) + picks.map(pick => usual[pick % usual.size])
  ways = ways_home(wander(opening))
  expect ways.is_empty() == wander(opening).is_home()
  expect ways.all(way => way.size <= 9 and wander(opening + way).is_home())
}
