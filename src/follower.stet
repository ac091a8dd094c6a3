// The rules for the database that isn't serving. It replays the log all the time, and meanwhile
// goes through the rows in chunks: once to copy them, and again to compare and repair them.
import ./change_log { Batch }
import ./chunks { Chunk, Position, Weaver }
import ./events { Event }
import ./tables { Checksum, Key, Tables }

pub type Stage = copying | comparing | in_step

// `sent_at` is by the follower's clock, and is only compared with its other reports.
pub data Progress { sent_at: Duration, position: Position, checksum: Checksum, stage: Stage }

pub data ChunkRequest { after: Key? }

pub type Follower {
  pub readonly stage: Stage,
  cursor: Key? = none,     // The last key that this stage has covered.
  weaver: Weaver,          // A crash loses all of it but its position.
  waiting: Chunk? = none,  // A chunk that's ahead of the replay. A crash loses it.
}

pub fn Follower.new(position: Position, stage: Stage) -> Follower {
  Follower { stage, weaver: Weaver.new(position) }
}

pub fn Follower.position(self) -> Position { @weaver.position }

pub fn Follower.progress(self, rows: Tables, now: Duration) -> Progress {
  Progress { sent_at: now, position: @position(), checksum: rows.checksum, stage: @stage }
}

pub fn Follower.chunk_request(self) -> ChunkRequest? {
  if @stage is :in_step or @waiting is not none { return none }
  ChunkRequest { after: @cursor }
}

// How far a reader has got in a stream, once it's been given `count` items from `start` on.
pub spec fn position_after(position: Int, start: Int, count: Int) -> Int {
  if start <= position { max(position, start + count) } else { position }
}

pub fn Follower.receive_batch(
  edit self,
  edit rows: Tables,
  batch: Batch,
  edit events: List<Event>,
) {
  // It replays the rest of a batch that reaches its position, and none of any other.
  claim @position() == position_after(old @weaver.position, batch.start, batch.changes.size)
  claim if @stage is :copying { old @stage is :copying }

  // This skips the changes that are repeats, and any that would leave a gap.
  for index, change in batch.changes {
    invariant @position() == position_after(old @weaver.position, batch.start, index)

    if batch.start + index == @position() { @weaver.replay(edit rows, change) }
  }

  @weave_waiting_chunk(edit rows, edit events)
  if @stage is :in_step {
    @weaver.forget()
    if @position() == batch.log_end and rows.checksum != batch.checksum {
      @compare_again(edit events)
    }
  }
}

pub fn Follower.receive_chunk(
  edit self,
  edit rows: Tables,
  chunk: Chunk,
  edit events: List<Event>,
) {
  claim @position() == old @weaver.position
  claim if @stage is :copying { old @stage is :copying }

  // A later answer mustn't replace the chunk that's waiting, or a slow replay might never reach
  // one.
  if @chunk_request() != ChunkRequest { after: chunk.after } { return }
  if chunk.position < @weaver.remembers_from { return }
  @waiting = chunk
  @weave_waiting_chunk(edit rows, edit events)
}

fn Follower.weave_waiting_chunk(edit self, edit rows: Tables, edit events: List<Event>) {
  chunk = @waiting else return
  if not @weaver.can_weave(chunk) { return }
  differences = @weaver.weave(edit rows, chunk)
  @cursor = chunk.through
  @waiting = none

  // The next chunk hasn't been asked for yet, so it will be newer than all that's forgotten here.
  @weaver.forget()

  if @stage is :comparing {
    for difference in differences { events.push(:found_difference(difference)) }
  }

  if @cursor is not none { return }
  if @stage is :copying {
    events.push(:copied(rows.size()))
    @stage = :comparing
  } else {
    events.push(:compared(rows.size()))
    @stage = :in_step
  }
}

// Starts the comparison over, which finds and repairs the rows that made the checksums differ.
fn Follower.compare_again(edit self, edit events: List<Event>) {
  events.push(:checksums_differ)
  @stage = :comparing
  @cursor = none
}

pub fn Follower.restart(edit self) {
  @weaver.forget()
  @waiting = none
}
