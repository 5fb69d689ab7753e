// The formations that a script can reach, found by trying every step from each.
import ../dance/calls { Step, Who }
import ../dance/formation { Formation, home }
import ../dance/group { is_named }
import ../dance/perform { perform }
import ../dance/search { Trail, likeness }
import ./steps { every_step }

// Returns a formation of each likeness, with steps that a script can give to get there.
pub fn ways_to_each_likeness() -> List<(List<Step>, Formation)> {
  // What "girls rollaway" or "boys rollaway" means depends on who is working.
  sayable = every_step.filter(step => {
    not (step.across_corners or (step.who is :boys | :girls and step.call == :rollaway))
  })

  found = trail_to_each_likeness(sayable)
  expect found.size == reachable().size
  found.map(trail => (trail.steps, trail.end))
}

// Returns one formation of each likeness that any script can reach, for each way that it's named.
pub fn reachable() -> List<Formation> { trail_to_each_likeness(every_step).map(trail => trail.end) }

// Rows that run both ways have to be followed, since they lead to squares that aren't alike.
fn trail_to_each_likeness(steps: [Step]) -> List<Trail> {
  var seen = Set<(Int, List<Who>)>(), found = List<Trail>()
  for trail in trails(steps, set => (likeness(set), set.shape, kept_names(set))) {
    if seen.add((likeness(trail.end), kept_names(trail.end))) { found.push(trail) }
  }

  found
}

// Returns the names that the first place of a square answers to, if the centers made that square.
fn kept_names(set: Formation) -> List<Who> {
  Who.all.filter(who => not set.kept_centers.is_empty() and is_named(set, set.dancer_in(0), who))
}

// Returns a way to one formation of each kind that these steps can reach.
pub fn trails<Kind: Key + Copy + Owned>(steps: [Step], kind: fn(Formation) -> Kind) -> List<Trail> {
  var found: List<Trail> = [Trail { steps: [], end: home }], seen = Set.of([kind(home)]), at = 0
  while at < found.size {
    for step in steps {
      done = perform(found[at].end, step) catch obstacle {
        // Only these can aim at a taken spot. From any other call, it would be a wrong walk.
        expect obstacle != :collision
          or step.call == :promenade
          or (step.call == :circulate and step.who is :heads | :sides | :boys | :girls)
        continue
      }

      // The dance floor couldn't show anyone moving in no time.
      expect done.beats > 0 or (step.call == :step_to_a_wave and done.after == done.before)
      if seen.add(kind(done.after)) {
        found.push(Trail { steps: found[at].steps + [step], end: done.after })
      }
    }

    at += 1
  }

  found
}
