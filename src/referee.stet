// Watches both homes each time that a node acts, as no node can. It times the pauses, and checks
// the rules against what the homes really hold, not against their reports or checksums.
import ./cluster { Cluster }
import ./edits { Edit }
import ./events { Event }
import ./messages { Home, Node, homes, other_home }
import ./tables { Change, Key, Tables }

pub type Violation =
  | unexplained_difference(Key)  // No stray write left the row so, and the copy itself went wrong.
  | two_writers
  | switched_with_differences(rows: Size)
  | paused_early(backlog: Int)
  | wrong_final_rows(Home, rows: Size)

pub type Ending =
  | switched
  | switched_when_idle  // The pause began after the last edit, so it says nothing of a busy one.
  | called_off
  | still_paused

// A time in which neither home accepted writes. `backlog` is what the follower lacked at its start.
pub data Pause { started_at: Duration, lasted: Duration, backlog: Int, ending: Ending }

pub type Referee {
  max_backlog: Size,
  writer: Home = :old_home,                        // The last home that accepted writes.
  stray_writes: Map<(Node, Key), Change> = Map(),  // The last in each row, until it's found.
  pub readonly pauses: List<Pause> = [],
  pub readonly violations: List<Violation> = [],
}

pub fn Referee.new(max_backlog: Size) -> Referee { Referee { max_backlog } }

pub fn Referee.hear(edit self, node: Node, event: Event) {
  match event {
    :stray_write(change) => @stray_writes[(node, change.key)] = change
    :found_difference(difference) => {
      found = Change { key: difference.key, row: difference.found }
      if @stray_writes.swap_remove((node, found.key)) != found {
        @violations.push(:unexplained_difference(found.key))
      }
    }
    else => {}
  }
}

pub fn Referee.watch(edit self, cluster: Cluster, now: Duration) {
  // No pause that began after the last edit is ever put down as an ordinary switch.
  claim every pause in @pauses {
    if pause.ending is :switched and not (old @pauses).has(pause) {
      not cluster.application.is_idle_at(pause.started_at)
    }
  }

  writer = cluster.database(@writer)
  other = cluster.database(other_home(@writer))
  if edit @pauses.last() is some(pause) and pause.ending is :still_paused {
    pause.lasted = now - pause.started_at
    if writer.accepts_writes() { pause.ending = :called_off }
    if other.accepts_writes() {
      was_idle = cluster.application.is_idle_at(pause.started_at)
      pause.ending = if was_idle { :switched_when_idle } else { :switched }
    }
  } else if not writer.accepts_writes() {
    backlog = writer.position() - other.position()
    @pauses.push(Pause { started_at: now, lasted: 0s, backlog, ending: :still_paused })
    if backlog > @max_backlog { @violations.push(:paused_early(backlog)) }
  }

  if not other.accepts_writes() { return }
  if writer.accepts_writes() {
    @violations.push_unique(:two_writers)
  } else {
    differing = writer.rows.differences(other.rows).size
    if differing > 0 { @violations.push(:switched_with_differences(differing)) }
    @writer = other_home(@writer)
  }
}

// Both homes should end up as one database would have, if the customer had never moved. After a
// cancelled move only the old home should, since nothing has waited for the new one.
pub fn Referee.check_final_rows(edit self, cluster: Cluster, initial: Tables, stream: [Edit]) {
  var expected = copy initial
  for request in stream {
    _ = edits.apply(edit expected, request) catch _ {}  // The homes should have refused it too.
  }

  for home in homes {
    if home is :new_home and cluster.old_home.has_cancelled() { continue }
    differing = cluster.database(home).rows.differences(expected).size
    if differing > 0 { @violations.push(:wrong_final_rows(home, differing)) }
  }
}
