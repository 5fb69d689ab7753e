// Helpers that try steps, without reading any words.
import ../dance/calls { Call, Step, Who, can_shorten }
import ../dance/formation { Formation }
import ../dance/obstacles { Obstacle }
import ../dance/perform { perform }

pub const every_step: List<Step> = list_every_step()

fn list_every_step() -> List<Step> {
  var steps: List<Step> = [Step { call: :rollaway, across_corners: true }]
  for who in Who.all {
    for call in Call.all {
      for quarters in 1..=4 {
        if can_shorten(call, quarters) { steps.push(Step { who, call, quarters }) }
      }
    }
  }

  steps
}

pub type Verdict = danced(Formation, beats: Int) | refused(Obstacle)

pub fn verdict(set: Formation, step: Step) -> Verdict {
  done = perform(set, step) catch obstacle { return :refused(obstacle) }
  :danced(done.after, done.beats)
}

// Returns where the step led, or none if it was refused.
pub fn Verdict.formation(self) -> Formation? {
  if self is :danced(after, _) { after } else { none }
}
