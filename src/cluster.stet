// The four nodes together.
import ./application { Application }
import ./coordinator { Coordinator }
import ./database { Database }
import ./leader { Tally }
import ./messages { Envelope, Home, Node, Output, homes, other_home }

pub data Cluster {
  old_home: Database,
  new_home: Database,
  coordinator: Coordinator,
  application: Application,
}

pub fn Cluster.database(self, home: Home) -> edit Database {
  if home is :old_home { @old_home } else { @new_home }
}

pub fn Cluster.tick(edit self, node: Node, now: Duration) -> Output {
  match node {
    :old_home => @old_home.tick(now)
    :new_home => @new_home.tick(now)
    :coordinator => Output {}
    :application => @application.tick(now)
  }
}

pub fn Cluster.deliver(
  edit self,
  envelope: Envelope,
  now: Duration,
  is_answer_lost: fn() -> Bool,
) -> Output {
  match envelope.to {
    :old_home => @old_home.receive(envelope, now, is_answer_lost)
    :new_home => @new_home.receive(envelope, now, is_answer_lost)
    :coordinator => @coordinator.receive(envelope, now)
    :application => @application.receive(envelope, now)
  }
}

// Only the databases hold anything in memory alone.
pub fn Cluster.restart(edit self, node: Node) -> Output {
  if Home.of(node) is some(home) { @database(home).restart() } else { Output {} }
}

// The tally moves with the customer, so a home that's handing over may hold an older one.
pub fn Cluster.tally(self) -> Tally {
  tallies = homes.filter_map(home => match @database(home).role {
    :leading(leader) => leader.tally
    :handing_over(handover) => handover.tally
    :following(_) => none
  })

  tallies.max_by(tally => tally.done) else panic("a home only follows once the other has served")
}

// Returns the home that serves, once the plan and the edits are done and the other has caught up.
// A cancelled move only waits for the edits, since the new home may be dead.
pub fn Cluster.final_home(self) -> Home? {
  // After any cancel, a run never ends in the new home.
  claim if @coordinator.wants_old_home() { result != :new_home }

  if not @application.is_finished() { return none }
  if @old_home.has_cancelled() { return :old_home }
  home = try @coordinator.final_home()
  if is_settled(@database(home), @database(other_home(home))) { home } else { none }
}

fn is_settled(serving: Database, standby: Database) -> Bool {
  serving.accepts_writes()
    and standby.role is :following(follower)
    and follower.stage is :in_step
    and standby.position() == serving.position()
    and standby.rows.checksum == serving.rows.checksum
}
