import ../helpers/reachable { ways_to_each_likeness }
import ../helpers/readings { only }
import ./sheet { standing_after }
import ./wording

test "every call has an example that dances it" {
  for call in Call.all {
    expect example(call).performances().map(done => done.step.call) == [call]
  }
}

test "a call that only everybody can do is offered while the centers are working" {
  script = "Heads lead right, circle to a line, centers forward and back"
  now = standing_after(follow(script)) else panic("it can be danced")
  expect possible_steps(now).has(Step { call: :ladies_chain })
}

test "a call is offered just where someone could be told to dance it, and in words that do so" {
  set_time_limit(10m)
  for (_, formation) in ways_to_each_likeness() {
    for working in [Who.everybody, if formation.shape == :square { :heads } else { :centers }] {
      now = Standing { formation, working }
      offered = possible_steps(now)
      for call in Call.all {
        expect offered.any(step => step.call == call)
          == Who.all.any(who => can_dance(now, now.step_for(Order { who, call })))
      }

      for step in offered {
        expect now.step_for(only(wording.title(step, working: working))) == step
        expect can_dance(now, step)
      }
    }
  }
}
