// What nodes say that they've done. Events are for the report, and no node acts on one.
import ./chunks { Difference }

// Why a pause was called off.
pub table ResumeReason | message: Str {
  timed_out            | "the other home didn't catch up in time"
  rows_differ          | "the rows differed"
  declined             | "the other home found that its rows differed"
  crashed              | "the paused home crashed"
}

pub type Event =
  | copied(rows: Size)
  | found_difference(Difference)
  | compared(rows: Size)
  | checksums_differ
  | paused(backlog: Size)
  | resumed(ResumeReason)
  | handed_over
  | took_over
  | retreat_ordered
