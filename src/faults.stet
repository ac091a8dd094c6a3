// Chooses the faults of a run, other than those of single messages.
import random
import ./messages { Node, homes }
import ./network { MessageFaults }
import ./tables { Change, Key, Row }

// How often a fault happens on average. There's one chance of it in each millisecond.
pub type PerMinute = Int where 0 <= it <= 60_000

pub data Faults {
  messages: MessageFaults = MessageFaults {},
  crashes: PerMinute = 0,
  cuts: PerMinute = 0,
  stray_writes: PerMinute = 0,
}

// How long a crash or a cut lasts.
pub type Outage = lasting(Duration) | for_good

// The longest Duration. A run stops short of its time limit, so none gets here.
const end_of_time = (1 << 60) * 1us

pub fn Outage.end(self, start: Duration) -> Duration {
  match self {
    :lasting(length) => start + length
    :for_good => end_of_time
  }
}

pub data Crash { node: Node, lasts: Outage }

pub data Cut { from: Node, to: Node, lasts: Outage }

pub type Injector { faults: Faults, keys: List<Key>, rng: random.Rng }

// Stray writes hit one of `keys`.
pub fn Injector.new(faults: Faults, take keys: List<Key>, rng: random.Rng) -> Injector {
  Injector { faults, keys, rng }
}

// The application stands for the customer, so it doesn't crash.
pub fn Injector.crash(edit self) -> Crash? {
  if not @happens(@faults.crashes) { return none }
  Crash { node: try @rng.choice([Node.old_home, :new_home, :coordinator]), lasts: @outage() }
}

// A link joins a home to any other node.
pub fn Injector.cut(edit self) -> Cut? {
  if not @happens(@faults.cuts) { return none }
  home = try @rng.choice(homes)
  other = try @rng.choice(Node.all.filter(node => node != home))
  (from, to) = if @rng.chance(0.5) { (home, other) } else { (other, home) }
  Cut { from, to, lasts: @outage() }
}

// This spoils a row, removes one, or adds one that shouldn't exist.
pub fn Injector.stray_write(edit self) -> Change? {
  if not @happens(@faults.stray_writes) { return none }
  key = try @rng.choice(@keys)
  Change { key, row: if @rng.chance(0.5) { Row { value: "stray write" } } else { none } }
}

fn Injector.happens(edit self, rate: PerMinute) -> Bool { @rng.below(60_000) < rate }

fn Injector.outage(edit self) -> Outage { :lasting(@rng.between(20, 200) * 1ms) }
