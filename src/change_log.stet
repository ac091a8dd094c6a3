// The changes that the serving database has made, and that the other one may still lack.
import ./chunks { BatchSize, Position }
import ./tables { Change, Checksum }

pub data Batch {
  sent_at: Duration,  // By the sender's clock.
  start: Position,
  changes: List<Change>,
  log_end: Position,   // The log may go on past this batch.
  checksum: Checksum,  // The sender's rows at `log_end`.
}

pub type ChangeLog {
  pub readonly confirmed: Position,  // The follower has saved every change before this.
  pub readonly end: Position,
  pending: Deque<Change> = Deque(),
}
  claim @end == @confirmed + @pending.size

pub fn ChangeLog.new(start: Position) -> ChangeLog { ChangeLog { confirmed: start, end: start } }

// Confirmations arrive late, so this may be more than the follower really lacks, but never less.
pub fn ChangeLog.backlog(self) -> Size { @pending.size }

// The changes from `confirmed` to `end`.
pub spec fn ChangeLog.changes(self) -> [Change] { @pending.items() }

pub fn ChangeLog.append(edit self, take change: Change) {
  claim @confirmed == old @confirmed and @backlog() == (old self).backlog() + 1
  claim @changes() == (old self).changes() + [change]

  @pending.push_back(change)
  @end += 1
}

// Drops the changes that the follower has saved. An overtaken confirmation does nothing.
pub fn ChangeLog.confirm(edit self, position: Position) {
  require position <= @end
  claim @confirmed == max(old @confirmed, position) and @end == old @end
  claim @changes() == (old self).changes()[@confirmed - old @confirmed..]

  while @confirmed < position {
    @pending.pop_front()
    @confirmed += 1
  }
}

pub fn ChangeLog.next_batch(self, size: BatchSize, checksum: Checksum, now: Duration) -> Batch {
  claim result.start == @confirmed and result.changes == @changes()[..min(size, @backlog())]
  claim result.log_end == @end and result.checksum == checksum and result.sent_at == now

  changes = List.filled_by(min(size, @pending.size), index => @pending[index])
  Batch { sent_at: now, start: @confirmed, changes, log_end: @end, checksum }
}
