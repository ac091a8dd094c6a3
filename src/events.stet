// What nodes have done, and the faults that hit them. No node acts on an event.
import ./chunks { Difference }
import ./faults { Outage }
import ./messages { Node }
import ./tables { Change }

// Why a pause was called off.
pub table ResumeReason | message: Str {
  timed_out            | "the other home didn't catch up in time"
  rows_differ          | "the rows differed"
  declined             | "the other home found that its rows differed"
  crashed              | "the paused home crashed"
  cancelled            | "the move was cancelled"
}

pub type Event =
  | copied(rows: Size)
  | found_difference(Difference)
  | compared(rows: Size)
  | checksums_differ
  | paused(backlog: Size)
  | resumed(ResumeReason)
  | handed_over
  | took_over
  | retreat_ordered
  | told_to_cancel
  | cancelled
  | crashed(lasts: Outage)
  | cut_off(from: Node, lasts: Outage)
  | stray_write(Change)

// What a node can say that it has done. Only the simulation can say that one has crashed.
pub type NodeEvent = Event where it is not :crashed(_)
