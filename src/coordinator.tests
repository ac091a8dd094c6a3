import ./messages { home_for }

// What the coordinator does when it hears from the home that serves in this term.
fn Coordinator.answer(edit self, term: Term, now: Duration = 0s) -> Output {
  @receive(Envelope { from: home_for(term), to: :coordinator, term, message: :serving }, now)
}

fn order_for(term: Term, message: Message) -> Envelope {
  Envelope { from: :coordinator, to: home_for(term), term, message }
}

test "the old home is told to leave until the new one serves, even after a declined handover" {
  var coordinator = Coordinator.new(none)
  expect coordinator.answer(0, 0s).sent == [order_for(0, :leave)]
  expect coordinator.answer(2, 1s).sent == [order_for(2, :leave)]
  expect coordinator.final_home() is none
  expect coordinator.answer(3, 2s) == Output {} and coordinator.final_home() == :new_home
}

test "a retreat starts after its wait, and an old announcement doesn't end it" {
  var coordinator = Coordinator.new(1s)
  expect coordinator.answer(1, 5s) == Output {} and coordinator.answer(1, 5999ms) == Output {}
  expect coordinator.answer(1, 6s).sent == [order_for(1, :leave)]
  expect coordinator.answer(0, 7s) == Output {} and coordinator.final_home() is none
  expect coordinator.answer(2, 8s) == Output {} and coordinator.final_home() == :old_home
}

test "after a cancel, the old home is told to cancel each time that it's heard" {
  var coordinator = Coordinator.new(none)
  coordinator.cancel()
  for term in [0, 0, 2] {
    expect coordinator.answer(term) == Output { sent: [order_for(term, :cancel)] }
  }
}

test "after a cancel, a retreat is ordered as soon as the new home is heard, and just once" {
  var coordinator = Coordinator.new(each(none, 1h))
  if each(false, true) { expect coordinator.answer(1) == Output {} }
  coordinator.cancel()
  expect coordinator.final_home() is none
  expect coordinator.answer(1)
    == Output { sent: [order_for(1, :leave)], events: [:retreat_ordered] }

  coordinator.cancel()
  expect coordinator.answer(1) == Output { sent: [order_for(1, :leave)] }
  for _ in 0..2 {
    coordinator.cancel()
    expect coordinator.answer(2) == Output {} and coordinator.final_home() == :old_home
  }
}
