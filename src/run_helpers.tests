// What the tests of whole runs share: a customer, plans, drawn drills and checks of a run.
import ./database { Settings }
import ./drill { Milestone, Step }
import ./edits { Edit }
import ./events { Event }
import ./faults { Crash, Cut, Faults, Outage }
import ./helpers { key, put }
import ./leader { PauseLimits, Tally }
import ./messages { Home, Node }
import ./model { Model }
import ./network { MessageFaults }
import ./simulation { Happening, Plan, Rig, Run, Workload }
import ./tables { Key, Tables }

// A customer with 30 rows, and a stream that keeps changing them.
pub fn busy_workload(edit_count: Size) -> Workload {
  rows = Tables.of(List.filled_by(30, id => put(id, "initial")))
  Workload {
    rows,
    edits: List.filled_by(edit_count, n => Edit.update(key(n * 7 % 30), "edit {n}")),
  }
}

pub const small_batches = Settings { chunk_size: 4, replay_size: 20 }

pub const storm = Faults {
  messages: MessageFaults { lose: 20, repeat: 20, delay: 20 },
  crashes: 300,
  cuts: 300,
}

// Pauses are often called off here, and for each of the reasons.
pub const jittery = Plan {
  settings: Settings { limits: PauseLimits { max_pause: 8ms } },
  rate: 300,
  retreat_after: 50ms,
  faults: Faults { crashes: 600, stray_writes: 3000 },
}

// A short run without random faults, whose drill has these lines.
pub fn plan_with(steps: Str) -> Plan { Plan { drill: drill.parse(steps), time_limit: 2s } }

pub type TickCount = Int where 0 <= it <= 80

pub fn announced(plan: Plan, pause_at: Duration) -> Plan {
  limits = PauseLimits { ..plan.settings.limits, pause_at }
  Plan { ..plan, settings: Settings { ..plan.settings, limits } }
}

// The replay is too slow for this copy to end, so neither home changes its role. No message is
// held up, so each one arrives within 4ms.
pub fn endless_copy(faults: Faults, seed: Int) -> Rig {
  plan = Plan { settings: Settings { chunk_size: 1, replay_size: 1 }, rate: 200, faults }
  Rig.new(busy_workload(1000), plan, seed)
}

// With so few times to choose from, drawn steps often tie or overlap.
pub table Span | length: Duration {
  zero         | 0ms
  instant      | 1ms
  latency      | 4ms
  tick         | 10ms
  short        | 150ms
  long         | 400ms
}

pub type Crashable = Node where it is not :application

pub type Link { from: Node, to: Node }
  where from != to and (Home.of(from) is not none or Home.of(to) is not none)

pub type Length = Span where it is not :zero
pub type DrawnAction = crash(Crashable, Length?) | cut(Link, Length?) | cancel
pub type Ordinal = Int where 1 <= it <= 3
pub data DrawnStep { time: Span, after: (Milestone, Ordinal)?, action: DrawnAction }

fn outage_of(span: Length?) -> Outage { :lasting((span else return :for_good).length) }

pub fn drill_of(drawn: [DrawnStep]) -> List<Step> {
  drawn.map(step => Step {
    when: match step.after {
      some((milestone, number)) => :after(step.time.length, milestone, number)
      none => :at(step.time.length)
    },
    action: match step.action {
      :crash(node, span) => :crash(Crash { node, lasts: outage_of(span) })
      :cut(link, span) => :cut(Cut { from: link.from, to: link.to, lasts: outage_of(span) })
      :cancel => :cancel
    },
  })
}

// A move and a retreat, with pauses that are called off and handovers that are declined.
pub fn drilled(drawn: [DrawnStep]) -> Plan {
  faults = Faults {
    messages: MessageFaults { lose: 10, repeat: 10, delay: 10 },
    crashes: 120,
    cuts: 120,
    stray_writes: 1200,
  }

  Plan { rate: 300, retreat_after: 200ms, faults, drill: drill_of(drawn), time_limit: 3s }
}

pub fn count_of(result: Run, wanted: Event) -> Int {
  result.timeline.count(happening => happening.event == wanted)
}

pub fn differences_in(result: Run) -> List<Key> {
  result.timeline.filter_map(happening => {
    if happening.event is :found_difference(difference) { difference.key } else { none }
  })
}

pub fn expect_nothing_went_wrong(workload: Workload, result: Run) {
  expect result.violations.is_empty()
  model = Model.of(workload.rows, workload.edits)
  expect result.cluster.tally() == Tally { done: workload.edits.size, refused: model.refused }
  expect model.matches(result.cluster.old_home.rows) and model.matches(result.cluster.new_home.rows)
}

// A planned outage begins at the end of its millisecond.
fn Happening.covers(self, outage: Outage, time: Duration) -> Bool {
  has_begun = if @is_planned { @at < time } else { @at <= time }
  has_begun and (outage is not :lasting(length) or time < @at + length)
}

// Whether a crash in the timeline covers this moment.
pub fn was_down(timeline: [Happening], node: Node, at: Duration) -> Bool {
  timeline.any(fault => {
    fault.node == node and fault.event is :crashed(lasts) and fault.covers(lasts, at)
  })
}

pub fn was_cut(timeline: [Happening], from: Node, to: Node, at: Duration) -> Bool {
  timeline.any(fault => {
    fault.node == to
      and fault.event is :cut_off(sender, lasts)
      and sender == from
      and fault.covers(lasts, at)
  })
}
