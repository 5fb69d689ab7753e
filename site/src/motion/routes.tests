import ../dance/calls { Call, Step, Who }
import ../dance/perform { perform }
import ../helpers/formations { all_lines, all_two_faced_lines }
import ../helpers/scripts { danced, underlined }
import ./curve { along }

const every_call = """
  circle left, circle right 1/4, circle left 1/4, forward and back, dosado your corner
  dosado your partner, allemande left, right and left grand, swing your partner, promenade
  four ladies chain, rollaway, rollaway, heads promenade halfway, right and left thru
  heads circle left halfway, pass thru, partner trade, ladies chain, square thru three, U-turn back
  rollaway, lead right, dosado, dive thru, centers pass thru, pass thru, trade by, circle to a line
  dosado your partner, dosado your corner
  bend the line, pass thru, bend the line, star thru, square thru, California twirl, square thru two
  trade by, swing your corner
  """

const wave_figures: List<Text> = [
  "heads square thru, step to a wave, swing thru, U-turn back, swing thru",
  "heads square thru, swing thru, boys run, girls trade, couples circulate, ends circulate",
  "heads square thru, make a wave, right and left thru, make a wave, pass thru",
  "heads square thru, make a wave, square thru three",
  "heads square thru, rollaway, make a wave, right and left grand",
  "sides square thru, rollaway, make a wave, right and left grand",
  "heads square thru, make a wave, swing your corner",
  "sides square thru, rollaway, make a wave, swing your partner",
  "heads square thru, dosado to a wave, make a wave",
  "heads lead right, circle to a line, pass the ocean",
  "heads square thru, veer left, wheel and deal, veer right, wheel and deal",
  "heads square thru, veer left, ferris wheel, pass thru, veer right, ferris wheel",
  "heads lead right, circle to a line, pass thru, wheel and deal",
  "heads lead right, swing thru, boys run, promenade",
  "heads lead right, veer right, promenade halfway",
]

fn performances() -> List<Performance> {
  danced(every_call)
    + danced("ladies rollaway, ladies rollaway")
    + wave_figures.flat_map(figure => danced(figure))
}

fn distance(a: Pose, b: Pose) -> F64 { (a.x - b.x).hypot(a.y - b.y) }

fn is_same(a: Pose, b: Pose) -> Bool {
  distance(a, b) < 0.001 and (a.heading - b.heading) % 4.0 == 0.0
}

test "in every call, each dancer is drawn going from where they were to where the rules put them" {
  expect Set.of(performances().map(done => done.step.call)).size == Call.all.size
  expect wave_figures.flat_map(figure => underlined(figure)) == []
  for done in performances() {
    for dancer in Dancer.all {
      expect is_same(along(route(done, dancer), 0.0), Pose.from(done.before.stance(dancer)))
      expect is_same(along(route(done, dancer), 1.0), Pose.from(done.after.stance(dancer)))
    }
  }
}

// Returns how near any two dancers come to each other. A dancer is about 1 wide.
fn closest(done: Performance) -> F64 {
  routes = Dancer.all.map(dancer => route(done, dancer))
  var least = 9.0
  for moment in 0..=50 {
    poses = routes.map(it => along(it, F64(moment) / 50.0))
    for i, pose in poses {
      for other in poses[..i] { least = min(least, distance(pose, other)) }
    }
  }

  least
}

test "nobody walks through anybody else" {
  expect performances()
      .filter(done => closest(done) < 0.7)
      .map(done => (done.step.call, closest(done)))
    == []
}

test "nobody walks through anybody along lines, whichever way they face and whoever is named" {
  set_time_limit(5m)
  for set in all_lines() {
    for call in Call.all.filter(it => it.reach == :along_lines) {
      for who in Who.all {
        done = perform(set, Step { who, call }) catch _ { continue }
        expect closest(done) >= 0.7
      }
    }
  }
}

// Whether a dancer only ever goes counterclockwise, and looks that way by the middle of the call.
fn goes_promenade_way(poses: [Pose]) -> Bool {
  bearings = List.filled_by(21, i => middle.bearing_to(along(poses, F64(i) / 20.0)))
  halfway = along(poses, 0.5)
  is_onward = (halfway.heading + 1.0 - bearings[10] + 16.5) % 4.0 < 1.0
  is_onward
    and List.filled_by(20, i => (bearings[i] - bearings[i + 1] + 4.0) % 4.0).all(it => it < 1.0)
}

test "couples from any two-faced lines go round in promenade direction, clear of each other" {
  set_time_limit(2m)
  quarters = each(2, 4)
  for (set, _) in all_two_faced_lines() {
    done = perform(set, Step { call: :promenade, quarters }) catch _ { continue }
    expect closest(done) >= 0.7
    for dancer in Dancer.all { expect goes_promenade_way(route(done, dancer)) }
  }
}

// Whether a dancer's way through a figure's last call has this place and heading on it.
fn goes_by(figure: Str, dancer: Dancer, x: F64, y: F64, heading: F64) -> Bool {
  done = danced(figure).last() else panic("it has a call")
  route(done, dancer).any(pose => is_same(pose, Pose { x, y, heading }))
}

test "a call that has several parts is walked through each of them" {
  expect goes_by("heads square thru, dosado to a wave", :boy_4, -2.0, 0.5, 1.0)
  for (x, y, heading) in [(-1.0, 3.0, 1.0), (-1.0, 1.0, 3.0), (-1.56, 0.0, 2.0)] {
    expect goes_by("heads square thru, swing thru", :boy_4, x, y, heading)
  }

  expect goes_by("heads lead right, circle to a line, pass the ocean", :boy_3, 1.0, 3.0, 1.5)
  expect goes_by("heads square thru, veer left, ferris wheel", :boy_4, 0.0, 3.0, 1.0)
}
