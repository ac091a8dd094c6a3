fn numbered(number: Size) -> Envelope {
  Envelope { from: :old_home, to: :new_home, term: number, message: :serving }
}

// Sends 100 messages 10ms apart, and returns their numbers in the order that they arrive.
fn arrivals(edit network: Network) -> List<Size> {
  var numbers = List<Size>()
  for tick in 0..200 {
    while network.next_arrival(tick * 10ms) is some(envelope) { numbers.push(envelope.term) }
    if tick < 100 { network.send(numbered(tick), tick * 10ms) }
  }

  numbers
}

fn all_numbers() -> List<Size> { List.filled_by(100, number => number) }

test "without faults, each message arrives once" {
  var network = Network.new(MessageFaults {}, random.new(1))
  expect arrivals(edit network) == all_numbers()
  expect network.traffic == Traffic { sent: 100 }
}

test "the counts of faults agree with what arrives" (faults: MessageFaults, seed: Int) {
  var network = Network.new(faults, random.new(seed))
  numbers = arrivals(edit network)
  expect Set.of(numbers).size == 100 - network.traffic.lost
  expect numbers.size == 100 - network.traffic.lost + network.traffic.repeated
}

test "a message that's held up is overtaken" {
  var network = Network.new(MessageFaults { delay: 50 }, random.new(1))
  numbers = arrivals(edit network)
  expect not numbers.is_sorted() and numbers.sorted() == all_numbers()
}

test "a cut loses the messages in one direction, until it ends" {
  var network = Network.new(MessageFaults {}, random.new(1))
  network.cut(:old_home, :new_home, 300ms)
  network.cut(:old_home, :new_home, 100ms)
  network.cut(:new_home, :old_home, 1h)
  expect arrivals(edit network) == all_numbers()[30..]
}

test "a message that's made on demand fares like any other, and is only made if it isn't lost" (
  faults: MessageFaults,
  seed: Int,
) {
  var plain = Network.new(faults, random.new(seed)), made = 0
  plain.cut(:old_home, :new_home, 300ms)
  var lazy = copy plain
  for tick in 0..100 {
    plain.send(numbered(tick), tick * 10ms)
    if not lazy.loses_next(:old_home, :new_home, tick * 10ms) {
      made += 1
      lazy.send(numbered(tick), tick * 10ms)
    }
  }

  expect lazy.traffic == plain.traffic and made == 100 - lazy.traffic.lost
  expect lazy.in_flight.unordered() == plain.in_flight.unordered()
}
