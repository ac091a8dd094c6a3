// The rules for the database that's serving.
import ./change_log { ChangeLog }
import ./chunks { Position }
import ./edits { Edit }
import ./tables { Tables }

// How far the application's stream of edits has got. An edit that's refused is done too.
pub data Tally { done: Size = 0, refused: Size = 0 }

pub type Leader { pub readonly log: ChangeLog, pub readonly tally: Tally }

pub fn Leader.new(position: Position, tally: Tally) -> Leader {
  Leader { log: ChangeLog.new(position), tally }
}

pub fn Leader.apply_edits(edit self, edit rows: Tables, start: Size, requests: [Edit]) {
  // This skips the edits that are repeats, and any that would leave a gap.
  for index, request in requests {
    if start + index != @tally.done { continue }
    @tally.done += 1
    changes = edits.apply(edit rows, request) catch _ {
      @tally.refused += 1
      continue
    }

    for change in take changes { @log.append(change) }
  }
}

pub fn Leader.confirm(edit self, position: Position) { @log.confirm(position) }
