import ./edits { Edit }
import ./events { Event }
import ./helpers { key, put }
import ./messages { home_for }

// Both homes, on a network that delivers only when a test says so.
type Rig {
  old_home: Database,
  new_home: Database,
  in_flight: List<Envelope> = [],
  events: List<Event> = [],
  now: Duration = 0s,
}

fn Rig.new(settings: Settings = Settings { chunk_size: 2, replay_size: 2 }) -> Rig {
  rows = Tables.of([put(1, "a"), put(2, "b"), put(3, "c")])
  Rig { old_home: Database.old_home(rows, settings), new_home: Database.new_home(settings) }
}

fn Rig.collect(edit self, output: Output) {
  @in_flight.append(output.sent.filter(envelope => envelope.to is :old_home | :new_home))
  @events.extend(output.events)
}

fn Rig.deliver(edit self, envelope: Envelope) {
  edit database = if envelope.to is :old_home { @old_home } else { @new_home }
  output = database.receive(envelope, @now)
  @collect(output)
}

fn Rig.tick(edit self) {
  @now += 10ms
  @collect(@old_home.tick(@now))
  @collect(@new_home.tick(@now))
}

fn Rig.run(edit self, ticks: Int) {
  for _ in 0..ticks {
    @tick()
    while not @in_flight.is_empty() { @deliver(@in_flight.remove(0)) }
  }
}

fn Rig.send_edits(edit self, term: Term, start: Size, requests: List<Edit>) {
  message = Message.edits(start, requests)
  @deliver(Envelope { from: :application, to: home_for(term), term, message })
}

fn Rig.is_identical(self) -> Bool { @old_home.rows.differences(@new_home.rows).is_empty() }

fn update(id: Int, value: Str) -> Edit { :update(key(id), value) }

test "the new home gets the rows, and the edits that are made meanwhile" {
  var rig = Rig.new()
  rig.run(1)
  rig.send_edits(0, 0, [update(1, "x"), :delete(key(3))])
  rig.run(9)
  expect rig.is_identical()
  expect rig.new_home.rows.differences(Tables.of([put(1, "x"), put(2, "b")])).is_empty()
}

test "an edit that's sent again, or out of turn, isn't applied" {
  var rig = Rig.new()
  rig.send_edits(0, 0, [update(1, "first"), update(9, "refused")])
  rig.send_edits(0, 1, [update(9, "refused"), update(1, "second")])
  rig.send_edits(0, 0, [update(1, "first")])
  rig.send_edits(0, 4, [update(1, "early")])
  expect rig.old_home.rows.get(key(1))?.value == "second"
  expect rig.old_home.role is :leading(leader) and leader.tally == Tally { done: 3, refused: 1 }
}

test "the follower doesn't accept edits" {
  var rig = Rig.new()
  rig.run(9)
  message = Message.edits(0, [update(1, "x")])
  rig.deliver(Envelope { from: :application, to: :new_home, term: each(0, 1), message })
  expect rig.is_identical()
}
