import ./sheet { standing_after }

test "every call has an example that dances it" {
  for call in Call.all {
    expect example(call).performances().map(done => done.step.call) == [call]
  }
}

test "a call that only everybody can do is offered while the centers are working" {
  script = "Heads lead right, circle to a line, centers forward and back"
  now = standing_after(follow(script)) else panic("it can be danced")
  expect possible_steps(now).has(Step { call: :ladies_chain })
}
