// A simulated network, which loses, repeats and holds up messages, and whose links can be cut.
import random
import ./messages { Envelope, Node }

pub type Percent = Int where 0 <= it <= 100

// The chance of each fault, for each message.
pub data MessageFaults { lose: Percent = 0, repeat: Percent = 0, delay: Percent = 0 }

pub data Traffic { sent: Size = 0, lost: Size = 0, repeated: Size = 0, delayed: Size = 0 }

const max_latency_ms = 4
const max_delay_ms = 200

type InFlight { due: Duration, envelope: Envelope }

pub type Network {
  faults: MessageFaults,
  rng: random.Rng,
  in_flight: Heap<InFlight> = Heap(),
  cut_until: Map<(Node, Node), Duration> = Map(),
  pub readonly traffic: Traffic = Traffic {},
}

pub fn Network.new(faults: MessageFaults, rng: random.Rng) -> Network { Network { faults, rng } }

pub fn Network.send(edit self, take envelope: Envelope, now: Duration) {
  if @loses(envelope.from, envelope.to, now) { return }
  @traffic.sent += 1
  if @happens(@faults.repeat) {
    @traffic.repeated += 1
    @carry(envelope, now)
  }

  @carry(envelope, now)
}

// Saves a sender from making a message that would be lost. If the next one is, it's counted, and
// mustn't be sent too. If it isn't, nothing changes, and `send` will carry it.
pub fn Network.loses_next(edit self, from: Node, to: Node, now: Duration) -> Bool {
  before = @rng
  is_lost = @loses(from, to, now)
  if not is_lost { @rng = before }  // So `send` draws the same number.
  is_lost
}

// Decides whether a message is lost, and counts it if so.
fn Network.loses(edit self, from: Node, to: Node, now: Duration) -> Bool {
  is_cut = @cut_until.get((from, to)) is some(until) and now < until
  if not is_cut and not @happens(@faults.lose) { return false }
  @traffic.sent += 1
  @traffic.lost += 1
  true
}

fn Network.carry(edit self, take envelope: Envelope, now: Duration) {
  var due = now + @rng.between(1, max_latency_ms) * 1ms
  if @happens(@faults.delay) {
    @traffic.delayed += 1
    due += @rng.between(1, max_delay_ms) * 1ms
  }

  @in_flight.push(InFlight { due, envelope }, is_sooner)
}

// Returns the next message that has arrived by now.
pub fn Network.next_arrival(edit self, now: Duration) -> Envelope? {
  if (try @in_flight.peek()).due > now { return none }
  (try @in_flight.pop(is_sooner)).envelope
}

// Only this direction is cut, so `to` can still be heard by `from`.
pub fn Network.cut(edit self, from: Node, to: Node, until: Duration) {
  edit current = @cut_until.get_or_insert((from, to), until)
  current = max(current, until)
}

fn Network.happens(edit self, chance: Percent) -> Bool { @rng.below(100) < chance }

fn is_sooner(a: InFlight, b: InFlight) -> Bool { a.due < b.due }
