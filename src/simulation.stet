// Runs the nodes in simulated time. The same plan and seed always give the same run.
import random
import ./application { Application, EditsPerSecond }
import ./cluster { Cluster }
import ./coordinator { Coordinator }
import ./database { Database, Settings }
import ./drill { Step }
import ./edits { Edit }
import ./events { Event }
import ./faults { Crash, Cut, Faults, Injector }
import ./messages { Envelope, Home, Node, Output, homes }
import ./network { Network, Traffic }
import ./referee { Pause, Referee, Violation }
import ./schedule { Schedule, StepCounts }
import ./tables { Key, Tables }

pub const tick_ms = 10

// The customer's rows when the move starts, and the edits that arrive during it.
pub data Workload { rows: Tables, edits: List<Edit> }

// Every key that has a row at first, or that an edit tries to insert.
fn Workload.keys(self) -> List<Key> {
  inserted = @edits.filter_map(request => if request is :insert(key, _) { key } else { none })
  @rows.rows_after(none).map((key, _) => key) + inserted
}

pub data Plan {
  settings: Settings = Settings {},
  rate: EditsPerSecond = 1000,
  retreat_after: Duration? = none,
  faults: Faults = Faults {},
  drill: List<Step>? = none,  // An empty drill is reported, like any other.
  time_limit: Duration = 1h,
}

// `is_planned` is true of a drill's steps.
pub data Happening { at: Duration, node: Node, event: Event, is_planned: Bool = false }

pub data Run {
  final_home: Home?,  // This is none if time ran out.
  ended_at: Duration,
  cluster: Cluster,
  down: List<Node>,  // The nodes that had crashed, and not restarted by the end.
  timeline: List<Happening>,
  steps: StepCounts?,  // This is none if there was no drill.
  traffic: Traffic,
  pauses: List<Pause>,
  violations: List<Violation>,
}

pub type Outcome = done | unfinished | broken

pub fn Run.outcome(self) -> Outcome {
  if not @violations.is_empty() { return :broken }
  if @final_home is none { :unfinished } else { :done }
}

pub fn Run.ended_as_cancelled(self) -> Bool {
  @outcome() is :done and @cluster.old_home.has_cancelled()
}

pub fn Run.difference_count(self) -> Size {
  @timeline.count(happening => happening.event is :found_difference(_))
}

pub fn Run.open_mismatch_count(self) -> Size {
  homes.count(home => @cluster.database(home).has_open_mismatch())
}

// How long a crashed node stays down. For good isn't a time, since a long outage can reach any.
type Downtime = until(Duration) | for_good

fn Downtime.is_over(self, now: Duration) -> Bool { self is :until(end) and now >= end }

type World {
  cluster: Cluster,
  network: Network,
  injector: Injector,
  schedule: Schedule?,  // This is none if there's no drill.
  referee: Referee,
  down: Map<Node, Downtime> = Map(),
  now: Duration = 0s,
  timeline: List<Happening> = [],
}
  // No crash for good is missed.
  claim every happening in @timeline {
    if happening.event is :crashed(:for_good) { @down.get(happening.node) == :for_good }
  }

pub fn run(workload: Workload, plan: Plan, seed: Int) -> Run {
  // A run only ends in a home that accepts writes, and that hasn't crashed for good.
  claim if result.final_home is some(home) {
    result.cluster.database(home).accepts_writes() and every happening in result.timeline {
      not (happening.node == home and happening.event is :crashed(:for_good))
    }
  }

  World.new(workload, plan, seed).finish(workload, plan.time_limit)
}

fn World.new(workload: Workload, plan: Plan, seed: Int) -> World {
  cluster = Cluster {
    old_home: Database.old_home(workload.rows, plan.settings),
    new_home: Database.new_home(plan.settings),
    coordinator: Coordinator.new(plan.retreat_after),
    application: Application.new(workload.edits, plan.rate),
  }

  World {
    cluster,
    network: Network.new(plan.faults.messages, random.stream(seed, 0)),
    injector: Injector.new(plan.faults, workload.keys(), random.stream(seed, 1)),
    schedule: plan.drill.map(steps => Schedule.new(steps)),
    referee: Referee.new(plan.settings.limits.max_backlog),
  }
}

// Runs until the move is done or time is up. The final rows are judged against `workload`.
fn World.finish(take self, workload: Workload, time_limit: Duration) -> Run {
  while @final_home() is none and @now < time_limit { @advance() }
  @referee.watch(@cluster, @now)  // A pause may have gone on since a node last acted.
  final_home = @final_home()
  if final_home is not none {
    @referee.check_final_rows(@cluster, workload.rows, workload.edits)
  }

  Run {
    final_home,
    ended_at: @now,
    cluster: @cluster,
    down: @down.keys(),
    timeline: @timeline,
    steps: @schedule?.counts(),
    traffic: @network.traffic,
    pauses: @referee.pauses,
    violations: @referee.violations,
  }
}

// A home that will never come back serves nobody, even if the nodes have nothing left to do.
fn World.final_home(self) -> Home? {
  home = try @cluster.final_home()
  if @is_down_for_good(home) { none } else { home }
}

// Simulates one millisecond.
fn World.advance(edit self) {
  @restart_nodes()
  @inject_faults()
  while @network.next_arrival(@now) is some(envelope) {
    if @is_up(envelope.to) { @deliver(envelope) }
  }

  if @now.ms() % tick_ms == 0 {
    for node in Node.all {
      if @is_up(node) { @handle_output(node, @cluster.tick(node, @now)) }
    }
  }

  @take_drill_steps()
  @now += 1ms
}

fn World.is_up(self, node: Node) -> Bool { not @down.has(node) }

fn World.is_down_for_good(self, node: Node) -> Bool { @down.get(node) == :for_good }

fn World.restart_nodes(edit self) {
  // This runs every millisecond, so it's worth not looking each node up.
  if not @down.any((_, downtime) => downtime.is_over(@now)) { return }
  for node in Node.all {
    if @down.get(node) is some(downtime) and downtime.is_over(@now) {
      @down.swap_remove(node)
      @handle_output(node, @cluster.restart(node))
    }
  }
}

fn World.inject_faults(edit self) {
  if @injector.crash() is some(crash) and @is_up(crash.node) { @crash(crash) }
  if @injector.cut() is some(cut) { @cut(cut) }

  // These stop with the edits, since a copy that's spoiled faster than it's compared never settles.
  if @injector.stray_write() is some(change) and not @cluster.application.is_finished() {
    for home in homes {
      if @cluster.database(home).stray_write(change) { @record(home, :stray_write(change)) }
    }
  }
}

// These draw no random numbers, so a run is just as it would have been until its first step.
fn World.take_drill_steps(edit self) {
  while @schedule?.next_due(@now) is some(action) {
    match action {
      :crash(crash) => @crash(crash, is_planned: true)
      :cut(cut) => @cut(cut, is_planned: true)
      :cancel => {
        @cluster.coordinator.cancel()  // It keeps the order even if it's down.
        @record(:coordinator, :told_to_cancel, is_planned: true)
      }
    }
  }
}

// Where crashes overlap, the later end holds.
fn World.crash(edit self, crash: Crash, is_planned: Bool = false) {
  @down[crash.node] = match (@down.get(crash.node) else :until(@now), crash.lasts) {
    (:until(end), :lasting(length)) => :until(max(end, @now + length))
    (:for_good, _) | (_, :for_good) => :for_good
  }

  @record(crash.node, :crashed(crash.lasts), is_planned)
}

fn World.cut(edit self, cut: Cut, is_planned: Bool = false) {
  @network.cut(cut.from, cut.to, cut.lasts.end(@now))
  @record(cut.to, :cut_off(cut.from, cut.lasts), is_planned)
}

fn World.deliver(edit self, envelope: Envelope) {
  (node, sender) = (envelope.to, envelope.from)
  output = @cluster.deliver(envelope, @now, () => @network.loses_next(node, sender, @now))
  @handle_output(node, output)
}

fn World.handle_output(edit self, node: Node, take output: Output) {
  Output { sent, events } = take output
  for envelope in take sent { @network.send(envelope, @now) }
  for event in take events { @record(node, event) }
  @referee.watch(@cluster, @now)
}

fn World.record(edit self, node: Node, take event: Event, is_planned: Bool = false) {
  proved require if event is :crashed(:for_good) { @is_down_for_good(node) }

  @referee.hear(node, event)
  if edit @schedule is some(schedule) { schedule.hear(event, @now) }
  @timeline.push(Happening { at: @now, node, event, is_planned })
}
