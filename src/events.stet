// What nodes say that they've done. Events are for the report, and no node acts on one.
import ./chunks { Difference }

pub type Event =
  | copied(rows: Size)
  | found_difference(Difference)
  | compared(rows: Size)
  | checksums_differ
