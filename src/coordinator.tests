import ./messages { home_for }

// Returns whether the home that serves in this term is told to leave.
fn Coordinator.hear(edit self, term: Term, now: Duration) -> Bool {
  announcement = Envelope { from: home_for(term), to: :coordinator, term, message: :serving }
  order = Envelope { from: :coordinator, to: home_for(term), term, message: :leave }
  @receive(announcement, now).sent == [order]
}

test "the old home is told to leave until the new one serves, even after a declined handover" {
  var coordinator = Coordinator.new(none)
  expect coordinator.hear(0, 0s) and coordinator.hear(2, 1s) and coordinator.final_home() is none
  expect not coordinator.hear(3, 2s) and coordinator.final_home() == :new_home
}

test "a retreat starts after its wait, and an old announcement doesn't end it" {
  var coordinator = Coordinator.new(1s)
  expect not coordinator.hear(1, 5s) and not coordinator.hear(1, 5999ms)
  expect coordinator.hear(1, 6s)
  expect not coordinator.hear(0, 7s) and coordinator.final_home() is none
  expect not coordinator.hear(2, 8s) and coordinator.final_home() == :old_home
}

fn Coordinator.answer(edit self, term: Term) -> Output {
  @receive(Envelope { from: home_for(term), to: :coordinator, term, message: :serving }, 0s)
}

fn order_for(term: Term, message: Message) -> Envelope {
  Envelope { from: :coordinator, to: home_for(term), term, message }
}

test "after a cancel, the old home is told to cancel each time that it's heard" {
  var coordinator = Coordinator.new(none)
  coordinator.cancel()
  for term in [0, 0, 2] {
    expect coordinator.answer(term) == Output { sent: [order_for(term, :cancel)] }
  }
}

test "after a cancel, a retreat is ordered as soon as the new home is heard, and just once" {
  var coordinator = Coordinator.new(each(none, 1h))
  if each(false, true) { expect not coordinator.hear(1, 0s) }
  coordinator.cancel()
  expect coordinator.final_home() is none
  expect coordinator.answer(1)
    == Output { sent: [order_for(1, :leave)], events: [:retreat_ordered] }

  coordinator.cancel()
  expect coordinator.answer(1) == Output { sent: [order_for(1, :leave)] }
  for _ in 0..2 {
    coordinator.cancel()
    expect coordinator.answer(2) == Output {} and coordinator.final_home() == :old_home
  }
}
