// Helpers that dance steps.
import ../dance/calls { Call, Step, Who, can_shorten }
import ../dance/formation { Formation, home }
import ../dance/obstacles { Obstacle }
import ../dance/perform { perform }
import ./scripts { danced }
import ./sketch { sketch }

pub fn all(call: Call) -> Step { Step { call } }
pub fn heads(call: Call) -> Step { Step { who: :heads, call } }
pub fn centers(call: Call) -> Step { Step { who: :centers, call } }

pub fn steps_of(figure: Str) -> List<Step> { danced(figure).map(done => done.step) }

// Dances the steps from home.
pub fn dance(steps: [Step]) -> Formation {
  var now = home
  for step in steps { now = perform(now, step).after }
  now
}

pub fn after(steps: [Step]) -> Text { sketch(dance(steps)) }

pub const every_step: List<Step> = list_every_step()

fn list_every_step() -> List<Step> {
  var steps: List<Step> = [Step { call: :rollaway, across_corners: true }]
  for who in Who.all {
    for call in Call.all {
      for quarters in 1..=4 {
        if can_shorten(call, quarters) { steps.push(Step { who, call, quarters }) }
      }
    }
  }

  steps
}

pub type Verdict = danced(Formation, beats: Int) | refused(Obstacle)

pub fn verdict(set: Formation, step: Step) -> Verdict {
  done = perform(set, step) catch obstacle { return :refused(obstacle) }
  :danced(done.after, done.beats)
}

// Returns where the step led, or none if it was refused.
pub fn Verdict.formation(self) -> Formation? {
  if self is :danced(after, _) { after } else { none }
}
