// Looks for short ways home, breadth first.
import ./calls { Call, Step, Who }
import ./formation { Dancer, Formation }
import ./layout { layout_of }
import ./perform { Performance, perform }

const most_ways = 3

// Once there's one way home, only this many more formations are tried in the hope of others.
const patience = 60

// Of two ways that are equally short, the one whose calls come first here is offered first.
pub const repertoire: List<Step> = list_repertoire()

fn list_repertoire() -> List<Step> {
  var steps = [Who.everybody, Who.heads, Who.sides, Who.centers].flat_map(who => basics(who))
  steps += steps_for(:everybody, [:bend_the_line, :trade_by, :dive_thru, :circle_to_a_line])
  steps += steps_for(:everybody, [:four_ladies_chain, :swing_corner])
  steps += wave_calls()
  steps += Who.all.map(who => Step { who, call: :u_turn_back })
  steps += [Who.ends, Who.boys, Who.girls].flat_map(who => basics(who))
  steps
    + [Call.circle_left, Call.circle_right].map(call => Step { who: :centers, call, quarters: 1 })
}

fn basics(who: Who) -> List<Step> {
  var steps = steps_for(who, [:right_and_left_thru, :star_thru, :pass_thru, :ladies_chain])
  for quarters in 2..=4 { steps.push(Step { who, call: :square_thru, quarters }) }
  steps.push(Step { who, call: :partner_trade })

  // Dancers take "girls rollaway" to be with their partners, so it can't be asked of the girls
  // alone.
  if who is not (:boys | :girls) { steps.push(Step { who, call: :rollaway }) }
  steps
}

fn wave_calls() -> List<Step> {
  steps_for(:everybody, [:swing_thru, :pass_the_ocean, :step_to_a_wave, :veer_left, :veer_right])
    + steps_for(:everybody, [:wheel_and_deal, :ferris_wheel, :couples_circulate, :circulate])
    + [Who.boys, Who.girls, Who.centers, Who.ends].flat_map(who => steps_for(who, [:run, :trade]))
    + [Who.centers, Who.ends].map(who => Step { who, call: :circulate })
}

fn steps_for(who: Who, calls: [Call]) -> List<Step> { calls.map(call => Step { who, call }) }

// The customary last calls, which are tried from each formation that the search reaches.
const finishes: List<List<Step>> = [
  [],
  steps_for(:everybody, [:promenade]),
  steps_for(:everybody, [:allemande_left, :promenade]),
  steps_for(:everybody, [:right_and_left_grand, :promenade]),
  steps_for(:everybody, [:allemande_left, :right_and_left_grand, :promenade]),
]

pub data Trail { steps: List<Step>, end: Formation }

// Returns a few ways home, with the shortest first.
pub fn ways_home(start: Formation) -> List<List<Step>> {
  claim result.size <= 3 and every i in 1..result.size { result[i - 1].size <= result[i].size }
  claim if start.is_home() { result.is_empty() }
  claim if not start.is_home() and (any finish in finishes { leads_home(start, finish) }) {
    not result.is_empty()
  }

  if start.is_home() { return [] }
  var ways = finishes.filter(finish => leads_home(start, finish))
  if ways.is_empty() { ways = explore(start) }
  ways.sort_by(way => way.size)
  ways.truncate(most_ways)
  ways
}

// Each way that this finds begins with a different call, so that there's a real choice.
fn explore(start: Formation) -> List<List<Step>> {
  var ways = List<List<Step>>(), seen = Set.of([likeness(start)]), queue = Deque<Trail>()
  var tries_left = patience
  queue.push_back(Trail { steps: [], end: start })
  while ways.size < most_ways and tries_left > 0 {
    trail = queue.pop_front() else break
    if ways.any(way => way.first() == trail.steps.first()) { continue }
    if not ways.is_empty() { tries_left -= 1 }
    for next in branches(trail) {
      if seen.has(likeness(next.end)) { continue }
      if finishes.first_where(finish => leads_home(next.end, finish)) is some(finish) {
        if ways.all(way => way[0] != next.steps[0]) { ways.push(next.steps + finish) }
      } else {
        seen.add(likeness(next.end))
        queue.push_back(next)
      }
    }
  }

  ways
}

fn branches(trail: Trail) -> List<Trail> {
  repertoire.filter_map(step => {
    if names_centers_or_ends_of_square(trail.end, step) { return none }
    done = perform(trail.end, step) catch _ { return none }
    if is_awkward(done) or has_usual_name(done) { return none }
    some(Trail { steps: trail.steps + [step], end: done.after })
  })
}

// In a square the same dancers are tried as the heads and the sides, which is what callers say
// there.
fn names_centers_or_ends_of_square(set: Formation, step: Step) -> Bool {
  set.shape == :square and step.who is :centers | :ends
}

// A right and left thru with a girl on the left can be danced, but would surprise most floors.
fn is_awkward(done: Performance) -> Bool {
  Dancer.all.any(dancer => {
    done.moves[Int(dancer)] == :walk(if dancer.is_boy { :cross_belle } else { :cross_beau })
  })
}

// Whether this is only a partner trade or a couples circulate, which are tried by those names.
fn has_usual_name(done: Performance) -> Bool {
  match done.step.call {
    :trade => done.moves.has(:walk(:trade_belle))
    :circulate => done.step.who == :everybody and layout_of(done.before) == :two_faced_lines
    else => false
  }
}

fn leads_home(start: Formation, steps: [Step]) -> Bool {
  first = steps.first() else return start.is_home()
  done = perform(start, first) catch _ { return false }
  leads_home(done.after, steps[1..])
}

// Formations get the same number if they differ only in which way their rows run, or in which
// couple is counted first. A promenade makes up for both, so only one of them has to be explored.
pub fn likeness(set: Formation) -> Int {
  quarter = if set.shape == :tall { 1 } else { 0 }
  first = set.dancer_in(2 * quarter)
  var code = if set.shape == :square { 1 } else { 0 }
  for place in 0..8 {
    dancer = set.dancer_in(place + 2 * quarter)
    code = code * 4 + (dancer.couple - first.couple).floor_mod(4)
    code = code * 4 + Int(set.stance(dancer).facing.turned(quarter))
    code = code * 2 + if dancer.is_boy { 1 } else { 0 }
  }

  code
}
