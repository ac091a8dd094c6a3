// The rules for the database that's serving: it applies edits, and decides when to pause them.
import ./change_log { ChangeLog }
import ./chunks { Position }
import ./edits { Edit }
import ./events { NodeEvent, ResumeReason }
import ./follower { Progress, later_of }
import ./history { row_after, row_after_both }
import ./one_database { after_edits, holds, refusals }
import ./tables { Checksum, Key, Rows, Tables }

// After a pause is called off, the application gets this long to catch up before the next one.
const rest_between_pauses = 200ms

// The leader is in touch for this long after it sent a batch that the follower says it received.
const touch_lasts = 50ms

pub data PauseLimits {
  max_backlog: Size = 20,
  max_pause: Duration = 100ms,
  pause_at: Duration? = none,  // The time that was announced. No pause begins before it.
}

// The announced time belongs to its tick, so that writes pause at just that time. Only after it, or
// if none was announced, does a report begin a pause.
fn PauseLimits.lets_tick_pause(self, now: Duration) -> Bool { @pause_at == now }

fn PauseLimits.lets_report_pause(self, now: Duration) -> Bool {
  @pause_at is not some(announced) or now > announced
}

// How far the application's stream of edits has got. An edit that's refused is done too.
pub data Tally { done: Size = 0, refused: Size = 0 }

// A crash loses this. That's safe, since the other home can't serve until there's been a handover.
// But `cancelled` is saved, or an order to leave that turned up late would start the move again.
pub type Phase = staying | leaving | paused(deadline: Duration) | cancelled

// What the home should do, once its leader has heard a report.
pub type Decision = keep_leading | hand_over

pub type Leader {
  pub readonly log: ChangeLog,
  pub readonly tally: Tally,
  pub readonly phase: Phase = :staying,

  // Whether the follower's rows are taken to be right. Its latest report said that it's done
  // comparing them, and had this home's checksum if it had every change. A crash keeps this.
  pub readonly trusts_follower: Bool = false,

  // When the latest batch that the follower has reported receiving was sent. A crash keeps this.
  pub readonly latest_batch_at: Duration? = none,

  latest_report_at: Duration = 0s,          // When the latest report was sent. A crash loses this.
  pub readonly rests_until: Duration = 0s,  // No pause begins before this. A crash keeps it.
}

pub fn Leader.new(position: Position, tally: Tally) -> Leader {
  Leader { log: ChangeLog.new(position), tally }
}

pub fn Leader.is_paused(self) -> Bool { @phase is :paused(_) }

// A report alone isn't enough, since it may be old, or from a home that can't hear this one.
pub fn Leader.is_in_touch(self, now: Duration) -> Bool {
  @latest_batch_at is some(sent_at) and now <= sent_at + touch_lasts
}

// True if the changes that have been added to the log since `before` turn `rows_before` into
// `rows`.
pub spec fn Leader.has_logged(self, before: Leader, rows_before: Tables, rows: Tables) -> Bool {
  before.log.changes().is_prefix_of(@log.changes()) and every key: Key {
    rows.get(key) == row_after(rows_before.get(key), key, @log.changes()[before.log.backlog()..])
  }
}

// The edits that come next in the stream, after `done`, among some that start at `start`.
pub spec fn next_edits(done: Int, start: Int, requests: [Edit]) -> [Edit] {
  if start <= done <= start + requests.size { requests[done - start..] } else { [] }
}

// True if just these edits have been made since `before`, in order, and the tally counts them.
pub spec fn has_made(
  requests: [Edit],
  before: Tally,
  rows_before: Tables,
  tally: Tally,
  rows: Tables,
) -> Bool {
  tally.done == before.done + requests.size and every model: Rows {
    not holds(rows_before, model)
      or (holds(rows, after_edits(model, requests))
        and tally.refused == before.refused + refusals(model, requests))
  }
}

pub fn Leader.apply_edits(edit self, edit rows: Tables, start: Size, requests: [Edit]) {
  claim @phase == old @phase
  claim @log.confirmed == old @log.confirmed and @log.end >= old @log.end
  claim if @is_paused() { identical(self, old self) and identical(rows, old rows) }

  // Each edit that's next in the stream is made, and no other.
  claim @is_paused()
    or has_made(next_edits(old @tally.done, start, requests), old @tally, old rows, @tally, rows)

  // The log gains just the changes that were made to the rows.
  claim @has_logged(old self, old rows, rows)

  if @is_paused() { return }

  // This skips the edits that are repeats, and any that would leave a gap.
  for index, request in requests {
    invariant has_made(
      next_edits(old @tally.done, start, requests[..index]),
      old @tally,
      old rows,
      @tally,
      rows,
    )
    invariant @has_logged(old self, old rows, rows)

    if start + index != @tally.done { continue }
    prove next_edits(old @tally.done, start, requests[..index + 1])
      == next_edits(old @tally.done, start, requests[..index]) + [request]
    spec logged = @log.changes()[(old @log).backlog()..]
    @tally.done += 1
    changes = edits.apply(edit rows, request) catch _ {
      @tally.refused += 1
      continue
    }

    spec made = changes
    spec before = @log.changes()
    for count, change in take changes {
      invariant @log.changes() == before + made[..count]

      @log.append(change)
    }

    prove @log.changes()[(old @log).backlog()..] == logged + made
    prove every key: Key {
      rows.get(key) == row_after((old rows).get(key), key, logged + made)
    } by {
      row_after_both((old rows).get(key), key, logged, made)
    }
  }
}

pub fn Leader.start_leaving(edit self) {
  if @phase is :staying { @phase = :leaving }
}

pub fn Leader.cancel(edit self, edit events: List<NodeEvent>) {
  if @phase is :cancelled { return }
  events.push(:cancelled)
  if @is_paused() { events.push(:resumed(:cancelled)) }
  @phase = :cancelled
}

// A report from the follower may begin a pause, and may end one.
pub fn Leader.hear_progress(
  edit self,
  progress: Progress,
  checksum: Checksum,
  limits: PauseLimits,
  now: Duration,
  edit events: List<NodeEvent>,
) -> Decision {
  claim @log.confirmed == max(old @log.confirmed, progress.position)
  claim @log.end == old @log.end and @tally == old @tally
  claim @log.changes() == (old @log).changes()[@log.confirmed - old @log.confirmed..]
  claim if result is :hand_over {
    progress.position == @log.end and progress.checksum == checksum
  }

  claim if result is :hand_over { progress.stage is :in_step and @is_paused() }
  claim if @is_paused() and not (old self).is_paused() {
    progress.stage is :in_step and @log.backlog() <= limits.max_backlog
  }

  claim if result is :hand_over or (@is_paused() and not (old self).is_paused()) {
    @is_in_touch(now)
  }

  claim if @trusts_follower { old @trusts_follower or progress.stage is :in_step }

  @note_receipts(progress)

  // A report that was overtaken could start a pause that's doomed, or call off a good one.
  if progress.sent_at < @latest_report_at { return :keep_leading }
  @note_latest_report(progress, checksum)
  if limits.lets_report_pause(now) { @pause_if_ready(limits, now, edit events) }
  @end_pause_if_due(progress, now, edit events)
}

// What the follower has received stays received, so even an overtaken report counts here.
fn Leader.note_receipts(edit self, progress: Progress) {
  @log.confirm(progress.position)
  if progress.latest_batch_at is some(sent_at) {
    @latest_batch_at = later_of(@latest_batch_at, sent_at)
  }
}

fn Leader.note_latest_report(edit self, progress: Progress, checksum: Checksum) {
  @latest_report_at = progress.sent_at
  @trusts_follower =
    progress.stage is :in_step and (progress.position != @log.end or progress.checksum == checksum)
}

// Calls a pause off, leaves it to wait for a better report, or lets it go on to its handover.
fn Leader.end_pause_if_due(
  edit self,
  progress: Progress,
  now: Duration,
  edit events: List<NodeEvent>,
) -> Decision {
  :paused(deadline) = @phase else return :keep_leading
  if not @trusts_follower {
    @resume(:rows_differ, now, edit events)
  } else if progress.position == @log.end and @is_in_touch(now) {
    // A handover may come exactly at the deadline. But that may have passed since the last tick.
    if now <= deadline { return :hand_over }
    @resume(:timed_out, now, edit events)
  }

  :keep_leading
}

pub fn Leader.tick(edit self, limits: PauseLimits, now: Duration, edit events: List<NodeEvent>) {
  // Unlike a report, a tick gives up at the deadline itself. It comes after the reports of its
  // millisecond, so none can still be in time.
  if @phase is :paused(deadline) and now >= deadline {
    @resume(:timed_out, now, edit events)
  } else if limits.lets_tick_pause(now) {
    @pause_if_ready(limits, now, edit events)
  }
}

fn Leader.pause_if_ready(
  edit self,
  limits: PauseLimits,
  now: Duration,
  edit events: List<NodeEvent>,
) {
  if @phase is :leaving and now >= @rests_until {
    if @trusts_follower and @is_in_touch(now) and @log.backlog() <= limits.max_backlog {
      @phase = :paused(now + limits.max_pause)
      events.push(:paused(@log.backlog()))
    }
  }
}

// Calls off a pause, and means to try again after a rest.
pub fn Leader.resume(edit self, reason: ResumeReason, now: Duration, edit events: List<NodeEvent>) {
  @phase = :leaving
  @rests_until = now + rest_between_pauses
  events.push(:resumed(reason))
}

pub fn Leader.restart(edit self, edit events: List<NodeEvent>) {
  if @is_paused() { events.push(:resumed(:crashed)) }
  if @phase is not :cancelled { @phase = :staying }
  @latest_report_at = 0s
}
