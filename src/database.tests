import ./edits { Edit }
import ./events { Event }
import ./helpers { edits_from, key, put }
import ./messages { home_for }

// Both homes, on a network that delivers only when a test says so.
type Rig {
  old_home: Database,
  new_home: Database,
  in_flight: List<Envelope> = [],
  events: List<Event> = [],
  now: Duration = 0s,
}

fn Rig.new(settings: Settings = Settings { chunk_size: 2, replay_size: 2 }) -> Rig {
  rows = Tables.of([put(1, "a"), put(2, "b"), put(3, "c")])
  Rig { old_home: Database.old_home(rows, settings), new_home: Database.new_home(settings) }
}

fn Rig.collect(edit self, output: Output) {
  @in_flight.append(output.sent.filter(envelope => envelope.to is :old_home | :new_home))
  @events.extend(output.events)
}

fn Rig.deliver(edit self, envelope: Envelope) {
  edit database = if envelope.to is :old_home { @old_home } else { @new_home }
  @collect(database.receive(envelope, @now))
}

fn Rig.tick(edit self) {
  @now += 10ms
  @collect(@old_home.tick(@now))
  @collect(@new_home.tick(@now))
}

fn Rig.run(edit self, ticks: Int) {
  for _ in 0..ticks {
    @tick()
    while not @in_flight.is_empty() { @deliver(@in_flight.remove(0)) }
  }
}

fn Rig.send_edits(edit self, term: Term, start: Size, requests: List<Edit>) {
  message = Message.edits(edits_from(start, requests))
  @deliver(Envelope { from: :application, to: home_for(term), term, message })
}

fn Rig.is_identical(self) -> Bool { @old_home.rows.differences(@new_home.rows).is_empty() }

fn update(id: Int, value: Str) -> Edit { :update(key(id), value) }

fn Rig.order_to_leave(edit self, term: Term) {
  @deliver(Envelope { from: :coordinator, to: home_for(term), term, message: :leave })
}

fn Rig.order_to_cancel(edit self, term: Term) {
  @deliver(Envelope { from: :coordinator, to: :old_home, term, message: :cancel })
}

// Returns a rig whose old home has just sent its handover.
fn at_handover() -> Rig {
  var rig = Rig.new()
  rig.run(9)
  rig.order_to_leave(0)
  rig.events.clear()
  rig.tick()
  rig.deliver(rig.in_flight.remove(0))
  expect rig.events == [:paused(0), :handed_over]
  rig
}

test "the new home gets the rows, and the edits that are made meanwhile" {
  var rig = Rig.new()
  rig.run(1)
  rig.send_edits(0, 0, [update(1, "x"), :delete(key(3))])
  rig.run(9)
  expect rig.is_identical()
  expect rig.new_home.rows.differences(Tables.of([put(1, "x"), put(2, "b")])).is_empty()
}

test "a leader asks once whether its answer is lost, and then sends just that or nothing" {
  var rig = Rig.new(), asked = 0
  rig.tick()
  expect rig.in_flight.size == 2
  (request, is_lost) = (rig.in_flight[each(0, 1)], each(false, true))
  output = rig.old_home.receive(request, rig.now, () => {
    asked += 1
    is_lost
  })

  expect asked == 1 and output.sent.size == if is_lost { 0 } else { 1 }
}

test "an edit that's sent again, or out of turn, isn't applied" {
  var rig = Rig.new()
  rig.send_edits(0, 0, [update(1, "first"), update(9, "refused")])
  rig.send_edits(0, 1, [update(9, "refused"), update(1, "second")])
  rig.send_edits(0, 0, [update(1, "first")])
  rig.send_edits(0, 4, [update(1, "early")])
  expect rig.old_home.rows.get(key(1))?.value == "second"
  expect rig.old_home.role is :leading(leader) and leader.tally == Tally { done: 3, refused: 1 }
}

test "the follower doesn't accept edits" {
  var rig = Rig.new()
  rig.run(9)
  message = Message.edits(edits_from(0, [update(1, "x")]))
  rig.deliver(Envelope { from: :application, to: :new_home, term: each(0, 1), message })
  expect rig.is_identical()
}

test "after a switch, edits flow back to the old home, which can take over again" {
  var rig = Rig.new()
  rig.send_edits(0, 0, [update(1, "x")])
  rig.order_to_leave(0)
  rig.run(9)
  expect rig.new_home.accepts_writes() and not rig.old_home.accepts_writes()

  // The first of these is a repeat, from an application that missed its answer.
  rig.send_edits(1, 0, [update(1, "repeat"), :delete(key(2))])
  rig.order_to_leave(1)
  rig.run(9)
  expect rig.old_home.accepts_writes() and not rig.new_home.accepts_writes()
  expect rig.old_home.rows.differences(Tables.of([put(1, "x"), put(3, "c")])).is_empty()
}

test "a home that has handed over stays shut, even after a crash and a long silence" {
  var rig = at_handover()
  rig.in_flight.clear()
  _ = rig.old_home.restart()
  _ = rig.old_home.tick(1h)
  rig.send_edits(0, 0, [update(1, "x")])
  expect not rig.old_home.accepts_writes() and rig.is_identical()

  rig.run(1)
  expect rig.new_home.accepts_writes()
}

test "a lost acceptance is sent again" {
  var rig = at_handover()
  rig.deliver(rig.in_flight.remove(0))
  rig.in_flight.clear()
  rig.run(1)
  expect rig.old_home.role is :following(_)
}

test "a row that's damaged during the handover sends the customer back, until it's repaired" {
  var rig = at_handover()
  expect rig.new_home.stray_write(put(2, "damaged"))
  rig.deliver(rig.in_flight.remove(0))
  if each(false, true) { rig.in_flight.clear() }
  rig.run(9)
  expect rig.events.has(:resumed(:declined)) and not rig.events.has(:took_over)
  expect rig.old_home.accepts_writes() and rig.old_home.term == 2

  rig.order_to_leave(2)
  rig.run(20)
  expect rig.new_home.accepts_writes() and rig.is_identical()
}

test "an old handover or order that turns up after a retreat does nothing" {
  var rig = at_handover()
  stale = copy rig.in_flight[0]
  rig.run(9)
  rig.order_to_leave(1)
  rig.run(9)
  rig.deliver(stale)
  rig.order_to_leave(0)
  rig.run(9)
  expect rig.old_home.accepts_writes() and rig.old_home.term == 2 and rig.new_home.term == 2
}

// With a hash that can be run backward, a customer could choose a value that adds nothing to the
// checksum. This value did that to a weaker hash, and is kept in case that one is put back.
test "a row that the follower has lost is repaired before a switch, even if it's crafted to hide" {
  var rig = Rig.new()
  rig.send_edits(0, 0, [update(1, "wuzEepjNVg2RAcKG")])
  rig.run(9)
  expect rig.new_home.stray_write(Change { key: key(1), row: none })
  rig.order_to_leave(0)
  rig.run(9)
  expect rig.new_home.accepts_writes()
  expect rig.new_home.rows.get(key(1))?.value == "wuzEepjNVg2RAcKG"
}

test "after a handover is declined, the next pause waits 200ms" {
  var rig = at_handover()
  expect rig.new_home.stray_write(put(2, "damaged"))
  while not rig.in_flight.is_empty() { rig.deliver(rig.in_flight.remove(0)) }
  expect rig.events.last() == :resumed(:declined)

  rig.order_to_leave(2)
  rig.run(19)
  expect rig.old_home.accepts_writes()
  rig.run(1)
  expect rig.new_home.accepts_writes()
}

test "a move is cancelled once, and neither a crash nor a late order starts it again" {
  var rig = Rig.new()
  rig.run(9)
  rig.events.clear()
  if each(false, true) { rig.order_to_leave(0) }
  for _ in 0..2 {
    rig.order_to_cancel(0)
    rig.collect(rig.old_home.restart())
    rig.order_to_leave(0)
    rig.run(30)
  }

  expect rig.events == [:cancelled] and rig.old_home.accepts_writes()
}

test "a cancel calls off a pause" {
  var rig = Rig.new()
  rig.run(9)
  rig.events.clear()
  rig.send_edits(0, 0, [update(1, "x")])
  rig.order_to_leave(0)
  rig.run(1)
  rig.order_to_cancel(0)
  expect rig.old_home.accepts_writes()

  rig.run(30)
  expect rig.events == [:paused(1), :cancelled, :resumed(:cancelled)]
}

test "a cancel doesn't undo a handover, or count after the retreat" {
  var rig = at_handover()
  rig.order_to_cancel(each(0, 1))
  expect not rig.old_home.accepts_writes()

  rig.run(9)
  rig.order_to_leave(1)
  rig.run(9)
  rig.order_to_cancel(0)
  expect rig.old_home.accepts_writes() and not rig.events.has(:cancelled)
}

test "a home that gets its turn back can still cancel" {
  var rig = at_handover()
  expect rig.new_home.stray_write(put(2, "damaged"))
  rig.run(1)
  rig.order_to_cancel(2)
  rig.run(30)
  expect rig.events.has(:cancelled) and rig.old_home.accepts_writes()
}
