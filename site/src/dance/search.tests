import ./calls { can_shorten }
import ./formation { home }

// Dances each of the steps that can be danced.
fn wander(steps: [Step]) -> Formation {
  var trail: List<Formation> = [home]
  for step in steps {
    done = perform(trail[trail.size - 1], step) catch _ { continue }
    trail.push(done.after)
  }

  trail[trail.size - 1]
}

const every_step: List<Step> = list_every_step()

fn list_every_step() -> List<Step> {
  var steps = List<Step>()
  for who in Who.all {
    for call in Call.all {
      for quarters in 1..=4 {
        if can_shorten(call, quarters) { steps.push(Step { who, call, quarters }) }
      }
    }
  }

  steps
}

test "there's nothing to suggest at home" { expect ways_home(home).is_empty() }

test "being with your partner in the wrong place isn't home, and nor is facing out" {
  expect not wander([Step { call: :circle_left, quarters: 2 }]).is_home()
  expect not wander([Step { call: :u_turn_back }]).is_home()
  expect not wander([Step { call: :four_ladies_chain }]).is_home()
}

test "dancers who face their corners get the usual ending" {
  ways = ways_home(wander(steps_for(:heads, [:square_thru])))
  expect ways[0] == steps_for(:everybody, [:allemande_left, :promenade])
}

test "one call is enough to undo a chain, and the other ways begin differently" {
  chain = steps_for(:heads, [:ladies_chain])
  ways = ways_home(wander(chain))
  expect ways[0] == chain
  expect Set.of(ways.map(way => way[0])).size == 3
}

// Returns one formation of each likeness that any script can reach.
fn reachable() -> List<Formation> {
  var found: List<Formation> = [home], seen = Set.of([likeness(home)]), at = 0
  while at < found.size {
    for step in every_step {
      done = perform(found[at], step) catch obstacle {
        // Only a promenade can aim at a taken spot. From any other call, it would be a wrong walk.
        expect obstacle != :collision or step.call == :promenade
        continue
      }

      if seen.add(likeness(done.after)) { found.push(done.after) }
    }

    at += 1
  }

  found
}

test "nine of the search's calls lead home from any formation that a script can reach" {
  set_time_limit(5m)
  all = reachable()
  next = all.map(end => branches(Trail { steps: [], end }).map(trail => likeness(trail.end)))
  var distance = Map.of(all, set => {
    (likeness(set), finishes.first_where(finish => leads_home(set, finish))?.size else 99)
  })

  for _ in 0..9 {
    for i, code in distance.keys() {
      for other in next[i] { distance[code] = min(distance[code], distance[other] + 1) }
    }
  }

  expect all.size > 10_000 and distance.all((_, calls) => calls <= 9)
}

test "the search finds a short way from the middle of a dance" (picks: [u8; 30]) {
  set_time_limit(2m)
  usual = repertoire.filter(step => step.who is :everybody | :centers)
  opening = steps_for(:heads, [:square_thru]) + picks.map(pick => usual[pick % usual.size])
  ways = ways_home(wander(opening))
  expect ways.is_empty() == wander(opening).is_home()
  expect ways.all(way => way.size <= 9 and wander(opening + way) == home)
}
