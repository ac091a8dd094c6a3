// Runs the nodes in simulated time. The same plan and seed always give the same run.
import random
import ./application { Application, EditsPerSecond }
import ./cluster { Cluster }
import ./coordinator { Coordinator }
import ./database { Database, Settings }
import ./edits { Edit }
import ./events { Event }
import ./messages { Home, Node, Output }
import ./network { MessageFaults, Network, Traffic }
import ./tables { Tables }

const tick_ms = 10

// The customer's rows when the move starts, and the edits that arrive during it.
pub data Workload { rows: Tables, edits: List<Edit> }

pub data Plan {
  settings: Settings = Settings {},
  rate: EditsPerSecond = 1000,
  retreat_after: Duration? = none,
  message_faults: MessageFaults = MessageFaults {},
  time_limit: Duration = 1h,
}

pub data Happening { at: Duration, node: Node, event: Event }

pub data Run {
  final_home: Home?,  // This is none if time ran out.
  ended_at: Duration,
  cluster: Cluster,
  timeline: List<Happening>,
  traffic: Traffic,
}

type World {
  cluster: Cluster,
  network: Network,
  now: Duration = 0s,
  timeline: List<Happening> = [],
}

pub fn run(workload: Workload, plan: Plan, seed: Int) -> Run {
  cluster = Cluster {
    old_home: Database.old_home(workload.rows, plan.settings),
    new_home: Database.new_home(plan.settings),
    coordinator: Coordinator.new(plan.retreat_after),
    application: Application.new(workload.edits, plan.rate),
  }

  var world = World { cluster, network: Network.new(plan.message_faults, random.stream(seed, 0)) }
  while world.cluster.final_home() is none and world.now < plan.time_limit { world.advance() }

  Run {
    final_home: world.cluster.final_home(),
    ended_at: world.now,
    cluster: world.cluster,
    timeline: world.timeline,
    traffic: world.network.traffic,
  }
}

// Simulates one millisecond.
fn World.advance(edit self) {
  while @network.next_arrival(@now) is some(envelope) {
    @finish_step(envelope.to, @cluster.deliver(envelope, @now))
  }

  if @now.ms() % tick_ms == 0 {
    for node in Node.all { @finish_step(node, @cluster.tick(node, @now)) }
  }

  @now += 1ms
}

fn World.finish_step(edit self, node: Node, take output: Output) {
  Output { sent, events } = take output
  for envelope in take sent { @network.send(envelope, @now) }
  for event in take events { @timeline.push(Happening { at: @now, node, event }) }
}
