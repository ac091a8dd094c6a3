import ./change_log { ChangeLog }
import ./chunks { Difference }
import ./helpers { SmallId, Word, delete, key, put, put_or_delete }
import ./tables { Change, Row }

// A serving database and its follower, with every message delivered by hand.
type Rig {
  source: Tables,
  log: ChangeLog = ChangeLog.new(0),
  rows: Tables = Tables.new(),
  follower: Follower = Follower.new(0, :copying),
  events: List<NodeEvent> = [],
}

fn Rig.new() -> Rig {
  Rig { source: Tables.of([put(1, "a"), put(2, "b"), put(3, "c")]) }
}

fn Rig.write(edit self, change: Change) {
  @source.write(change)
  @log.append(change)
}

fn Rig.read_batch(edit self) -> Batch {
  @log.confirm(@follower.position())
  @log.next_batch(2, @source.checksum, 0s)
}

fn Rig.read_chunk(self) -> Chunk { Chunk.read(@source, @log.end, @follower.cursor, 2) }

fn Rig.deliver_batch(edit self, batch: Batch) {
  @follower.receive_batch(edit @rows, batch, edit @events)
}

fn Rig.deliver_chunk(edit self, chunk: Chunk) {
  @follower.receive_chunk(edit @rows, chunk, edit @events)
}

fn Rig.settle(edit self) {
  loop {
    @deliver_batch(@read_batch())
    if @follower.stage is :in_step and @follower.position() == @log.end { return }
    @deliver_chunk(@read_chunk())
  }
}

test "a follower copies, compares and then asks for no more chunks" {
  var rig = Rig.new()
  rig.settle()
  expect rig.events == [:copied(3), :compared(3)]
  expect rig.follower.chunk_request() is none
}

test "a chunk waits for the replay to reach it" {
  var rig = Rig.new()
  rig.write(put(1, "new"))
  rig.deliver_chunk(rig.read_chunk())
  expect rig.rows.size() == 0 and rig.follower.chunk_request() is none

  rig.deliver_batch(rig.read_batch())
  expect rig.rows.size() == 2 and rig.follower.chunk_request() == ChunkRequest { after: key(2) }
}

test "a chunk from before a crash can't revive a row whose delete was forgotten" {
  var rig = Rig.new()
  stale = rig.read_chunk()
  rig.write(delete(1))
  rig.deliver_batch(rig.read_batch())
  rig.follower.restart()
  rig.deliver_chunk(stale)
  expect rig.rows.size() == 0 and rig.follower.chunk_request() == ChunkRequest { after: none }
}

test "a stray write is noticed by the checksum, reported and repaired" {
  var rig = Rig.new()
  rig.settle()
  rig.events.clear()
  rig.rows.write(delete(2))
  rig.settle()
  missing = Difference { key: key(2), expected: Row { value: "b" }, found: none }
  expect rig.events == [:checksums_differ, :found_difference(missing), :compared(3)]
  expect rig.rows.differences(rig.source).is_empty()
}

test "a report names the latest batch that was received, even after an older one or a crash" {
  var rig = Rig.new()
  expect rig.follower.progress(rig.rows, 1s).latest_batch_at is none

  for sent_at in [30ms, 20ms] { rig.deliver_batch(Batch { ..rig.read_batch(), sent_at }) }
  rig.follower.restart()
  expect rig.follower.progress(rig.rows, 1s).latest_batch_at == 30ms
}

// A delivery names a message by its age, and may repeat one.
type Transition =
  | write(SmallId, Word?)
  | read_batch
  | read_chunk
  | deliver_batch(SmallId)
  | deliver_chunk(SmallId)
  | crash

test "in any order of messages, each row held is right and the comparison finds nothing" (
  transitions: List<Transition>,
) {
  var rig = Rig.new(), batches = List<Batch>(), chunks = List<Chunk>()
  var versions: List<Tables> = [rig.source]
  for transition in transitions {
    match transition {
      :write(id, word) => {
        rig.write(put_or_delete(id, word))
        versions.push(rig.source)
      }
      :read_batch => batches.insert(0, rig.read_batch())
      :read_chunk => chunks.insert(0, rig.read_chunk())
      :deliver_batch(age) => if batches.get(age) is some(batch) { rig.deliver_batch(batch) }
      :deliver_chunk(age) => if chunks.get(age) is some(chunk) { rig.deliver_chunk(chunk) }
      :crash => rig.follower.restart()
    }

    truth = versions[rig.follower.position()]
    expect rig.rows.rows_after(none).all((at, row) => truth.get(at) == row)
  }

  rig.settle()
  expect rig.rows.differences(rig.source).is_empty()
  expect rig.events.all(event => event is :copied(_) | :compared(_))
}
