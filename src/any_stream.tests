import ./helpers { SmallEdit, put }
import ./messages { home_for, homes }
import ./model { Model }

// Every node ticks, and each message that follows from that arrives twice, after an old one.
fn Move.exchange(edit self, now: Duration) {
  var next_request = @requests.size, next = @pair.sent.size
  @advance(:send_edits, now)
  for home in homes { @advance(:tick(home), now) }
  while next_request < @requests.size {
    for index in [next_request / 2, next_request, next_request] {
      @advance(:deliver_request(index), now)
    }

    next_request += 1
  }

  // Only the first answers are followed up, since each repeat is answered too.
  for _ in 0..2 {
    end = @pair.sent.size
    for index in next..end {
      for delivered in [index / 2, index, index] { @advance(:deliver(delivered, false), now) }
    }

    next = end
  }
}

// The claims would also hold of a Move in which nothing ever happened.
test "a stream gets through a move and a retreat" (stream: List<SmallEdit>) {
  requests = stream.first_items(20).map(small => small.full())
  rows = Tables.of([put(1, "red")])
  var move = Move.new(rows, requests, Settings {}, 100)
  for round in 0..60 {
    for term in 0..2 {
      move.advance(:order_to_leave(home_for(term), term), round * 10ms)
    }

    move.exchange(round * 10ms)
  }

  model = Model.of(rows, requests)
  expect move.application.is_finished()
  expect move.pair.old_home.term == 2 and move.pair.old_home.accepts_writes()
  expect model.matches(move.pair.old_home.rows) and model.matches(move.pair.new_home.rows)
}
