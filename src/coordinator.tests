import ./messages { home_for }

// Returns whether the home that serves in this term is told to leave.
fn Coordinator.hear(edit self, term: Term, now: Duration) -> Bool {
  announcement = Envelope { from: home_for(term), to: :coordinator, term, message: :serving }
  order = Envelope { from: :coordinator, to: home_for(term), term, message: :leave }
  @receive(announcement, now).sent == [order]
}

test "the old home is told to leave until the new one serves, even after a declined handover" {
  var coordinator = Coordinator.new(none)
  expect coordinator.hear(0, 0s) and coordinator.hear(2, 1s) and not coordinator.is_finished()
  expect not coordinator.hear(3, 2s) and coordinator.is_finished()
}

test "a retreat starts after its wait, and an old announcement doesn't end it" {
  var coordinator = Coordinator.new(1s)
  expect not coordinator.hear(1, 5s) and not coordinator.hear(1, 5999ms)
  expect coordinator.hear(1, 6s)
  expect not coordinator.hear(0, 7s) and not coordinator.is_finished()
  expect not coordinator.hear(2, 8s) and coordinator.is_finished()
}
