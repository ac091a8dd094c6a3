import ./helpers { key }
import ./messages { Message }

fn deletes(from: Int, to: Int) -> List<Edit> {
  List.filled_by(to - from, index => Edit.delete(key(from + index)))
}

fn from_home(term: Term, message: Message) -> Envelope {
  Envelope { from: home_for(term), to: :application, term, message }
}

// Where each message's edits start in the stream, and what they are.
fn messages(output: Output) -> List<(Size, List<Edit>)> {
  output.sent.map(envelope => {
    :edits(excerpt) = envelope.message else panic("the application only sends edits")
    (excerpt.start, copy excerpt.edits())
  })
}

test "edits are sent from when they're made until they're confirmed" {
  var application = Application.new(deletes(0, 4), 100)
  expect messages(application.tick(19ms)) == [(0, deletes(0, 2))]
  expect messages(application.tick(20ms)) == [(0, deletes(0, 3))]

  _ = application.receive(from_home(0, :edits_done(3)), 25ms)
  _ = application.receive(from_home(0, :edits_done(2)), 26ms)
  expect messages(application.tick(29ms)).is_empty()
  expect messages(application.tick(1h)) == [(3, deletes(3, 4))]
  expect not application.is_finished() and application.longest_wait(30ms) == 25ms
  expect application.longest_wait(80ms) == 50ms

  _ = application.receive(from_home(0, :edits_done(4)), 90ms)
  expect application.is_finished() and application.longest_wait(1h) == 60ms
}

test "edits go to a new home at once, and an old announcement doesn't call them back" {
  var application = Application.new(deletes(0, 4), 100)
  expect application.receive(from_home(1, :serving), 0s).sent[0].to == :new_home
  _ = application.receive(from_home(0, :serving), 0s)
  expect application.tick(0s).sent[0].to == :new_home
}
