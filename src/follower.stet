// The rules for the database that isn't serving. It replays the log all the time, and meanwhile
// goes through the rows in chunks: once to copy them, and again to compare and repair them.
import ./change_log { Batch }
import ./chunks { Chunk, Position, Weaver }
import ./events { NodeEvent }
import ./history { History, row_at_next }
import ./tables { Change, Checksum, Key, Tables, is_past }

// It's `comparing_again` once it has found that its checksum isn't the leader's.
pub type Stage = copying | comparing | comparing_again | in_step

pub data Progress {
  sent_at: Duration,  // By the follower's clock. It's only compared with its other reports.
  position: Position,
  checksum: Checksum,
  stage: Stage,
  latest_batch_at: Duration?,  // When the latest batch that it has received was sent.
}

pub data ChunkRequest { after: Key? }

pub type Follower {
  pub readonly stage: Stage,
  pub readonly latest_batch_at: Duration? = none,  // As in its reports. A crash keeps it.
  cursor: Key? = none,  // The last key that this stage has covered.
  weaver: Weaver,  // A crash loses all of it but its position.
  waiting: Chunk? = none,  // A chunk that's ahead of the replay. A crash loses it.
}
  claim if @waiting is some(chunk) { chunk.after == @cursor and @stage is not :in_step }

// True if this key holds what it did in the leader, at the position that the replay has reached.
// It may also be missing, if neither the first copy nor the replay has come to it.
pub spec fn Follower.agrees(self, rows: Tables, history: History, key: Key) -> Bool {
  is_unseen =
    @stage is :copying and is_past(key, @cursor) and not @weaver.has_replayed(key, since: 0)
  (rows.get(key) == history.row_at(@position(), key) or (is_unseen and rows.get(key) is none))
    and @weaver.agrees(history, key)
    and (@waiting is not some(chunk) or chunk.agrees(history, key))
}

pub fn Follower.new(position: Position, stage: Stage) -> Follower {
  Follower { stage, weaver: Weaver.new(position) }
}

pub fn Follower.position(self) -> Position { @weaver.position }

pub fn Follower.progress(self, rows: Tables, now: Duration) -> Progress {
  Progress {
    sent_at: now,
    position: @position(),
    checksum: rows.checksum,
    stage: @stage,
    latest_batch_at: @latest_batch_at,
  }
}

pub fn Follower.chunk_request(self) -> ChunkRequest? {
  if @stage is :in_step or @waiting is not none { return none }
  ChunkRequest { after: @cursor }
}

pub fn later_of(known: Duration?, time: Duration) -> Duration { max(known else time, time) }

// How far a reader has got in a stream, once it's been given `count` items from `start` on.
pub spec fn position_after(position: Int, start: Int, count: Int) -> Int {
  if start <= position { max(position, start + count) } else { position }
}

pub fn Follower.receive_batch(
  edit self,
  edit rows: Tables,
  batch: Batch,
  edit events: List<NodeEvent>,
) {
  // It replays the rest of a batch that reaches its position, and none of any other.
  claim @position() == position_after(old @weaver.position, batch.start, batch.changes.size)
  claim if @stage is :copying { old @stage is :copying }
  claim @latest_batch_at == later_of(old @latest_batch_at, batch.sent_at)

  // So each change of the log is applied once and in order, whichever part of it a batch has.
  claim every history: History {
    every key: Key {
      if (old self).agrees(old rows, history, key) and history.has_run(batch.start, batch.changes) {
        @agrees(rows, history, key)
      }
    }
  }

  // This skips the changes that are repeats, and any that would leave a gap.
  for index, change in batch.changes {
    invariant @position() == position_after(old @weaver.position, batch.start, index)
    invariant every history: History {
      every key: Key {
        if (old self).agrees(old rows, history, key)
            and history.has_run(batch.start, batch.changes) {
          @agrees(rows, history, key)
        }
      }
    }

    if batch.start + index == @position() { @replay(edit rows, change) }
  }

  @latest_batch_at = later_of(@latest_batch_at, batch.sent_at)
  @weave_waiting_chunk(edit rows, edit events)
  if @stage is :in_step {
    @weaver.forget()
    if @position() == batch.log_end and rows.checksum != batch.checksum {
      @compare_again(edit events)
    }
  }
}

fn Follower.replay(edit self, edit rows: Tables, change: Change) {
  claim every history: History {
    every key: Key {
      if (old self).agrees(old rows, history, key)
          and history.changes.get(old @weaver.position) == change {
        @agrees(rows, history, key)
      }
    }
  } by {
    row_at_next(history, old @weaver.position, key)
  }

  @weaver.replay(edit rows, change)
}

pub fn Follower.receive_chunk(
  edit self,
  edit rows: Tables,
  chunk: Chunk,
  edit events: List<NodeEvent>,
) {
  claim @position() == old @weaver.position and @latest_batch_at == old @latest_batch_at
  claim if @stage is :copying { old @stage is :copying }

  // However late a chunk is, it never takes a row back in time or ahead of the replay.
  claim every history: History {
    every key: Key {
      if (old self).agrees(old rows, history, key) and chunk.agrees(history, key) {
        @agrees(rows, history, key)
      }
    }
  }

  // A later answer mustn't replace the chunk that's waiting, or a slow replay might never reach
  // one.
  if @chunk_request() != ChunkRequest { after: chunk.after } { return }
  if chunk.position < @weaver.remembers_from { return }
  @waiting = chunk
  @weave_waiting_chunk(edit rows, edit events)
}

fn Follower.weave_waiting_chunk(edit self, edit rows: Tables, edit events: List<NodeEvent>) {
  claim every history: History {
    every key: Key {
      if (old self).agrees(old rows, history, key) { @agrees(rows, history, key) }
    }
  }

  chunk = @waiting else return
  if not @weaver.can_weave(chunk) { return }
  differences = @weaver.weave(edit rows, chunk)
  @cursor = chunk.through
  @waiting = none

  // The next chunk hasn't been asked for yet, so it will be newer than all that's forgotten here.
  @weaver.forget()

  if @stage is :comparing | :comparing_again {
    for difference in differences { events.push(:found_difference(difference)) }
  }

  if @cursor is not none { return }
  if @stage is :copying {
    events.push(:copied(rows.size()))
    @stage = :comparing
  } else {
    events.push(:compared(rows.size()))
    @stage = :in_step
  }
}

// Starts the comparison over, which finds and repairs the rows that made the checksums differ.
fn Follower.compare_again(edit self, edit events: List<NodeEvent>) {
  proved require @stage is :in_step

  events.push(:checksums_differ)
  @stage = :comparing_again
  @cursor = none
}

pub fn Follower.restart(edit self) {
  @weaver.forget()
  @waiting = none
}
