test "every call has an example that dances it" {
  for call in Call.all {
    expect example(call).performances().map(done => done.step.call) == [call]
  }
}
