// Reads rows a chunk at a time, and weaves each chunk in among the changes that race with it.
//
// A chunk says what a range of keys held at one position of the change log. By the time it arrives,
// later changes may have been replayed. Those keys are newer than the chunk, so it skips them.
import ./history { History }
import ./tables { Change, Key, Row, Tables, is_past }

// A place in the change log: the number of changes that come before it.
pub type Position = Size

pub type BatchSize = Int where it >= 1

pub type Chunk {
  pub readonly position: Position,
  pub readonly after: Key?,  // The range starts past this key. It's none in the first chunk.
  pub readonly through: Key?,  // The range ends with this key. It's none in the last chunk.
  pub readonly rows: Map<Key, Row>,  // A key in the range that isn't here had no row.
}
  claim every key, _ in @rows { is_in_range(key, @after, @through) }

pub spec fn is_in_range(key: Key, after: Key?, through: Key?) -> Bool {
  is_past(key, after) and (through is none or not is_past(key, through))
}

pub spec fn Chunk.covers(self, key: Key) -> Bool { is_in_range(key, @after, @through) }

// True if what the chunk says of this key, if anything, is what the key held at its position.
pub spec fn Chunk.agrees(self, history: History, key: Key) -> Bool {
  @position <= history.changes.size
    and (not @covers(key) or @rows.get(key) == history.row_at(@position, key))
}

// A row that a chunk corrected.
pub data Difference { key: Key, expected: Row?, found: Row? }

pub fn Chunk.read(rows: Tables, position: Position, after: Key?, size: BatchSize) -> Chunk {
  // It holds just the rows that are in its range, and only the last chunk isn't full.
  claim result.position == position and result.after == after
  claim every key: Key {
    if result.covers(key) { result.rows.get(key) == rows.get(key) }
  }

  claim if result.through is none { result.rows.size < size } else { result.rows.size == size }

  var found = Map<Key, Row>()
  for entry in rows.rows_after(after) {
    invariant found.size < size
    invariant every key, row in found { rows.get(key) == row and is_past(key, after) }
    invariant rows.is_rest(_rest, after)
    invariant every key, _ in found {
      every later in _rest.entries() { key < later.key }
    }

    invariant every key: Key {
      if is_past(key, after) and rows.get(key) is not none {
        found.has(key) or any later in _rest.entries() { later.key == key }
      }
    }

    found[entry.key] = entry.value
    if found.size == size {
      return Chunk { position, after, through: entry.key, rows: found }
    }
  }

  Chunk { position, after, through: none, rows: found }
}

// Returns the keys in the range that have a row in the chunk, in `rows` or in both.
fn Chunk.keys_with(self, rows: Tables) -> List<Key> {
  claim every key in result { @covers(key) }
  claim every key, _ in @rows { result.has(key) }
  claim every key: Key {
    if @covers(key) and rows.get(key) is not none { result.has(key) }
  }

  var keys = @rows.keys()
  for entry in rows.rows_after(@after) {
    // Keys are only added, so the chunk's own stay in the list.
    invariant every key, _ in @rows { keys.has(key) }
    invariant rows.is_rest(_rest, @after)
    invariant every key: Key {
      if @covers(key) and rows.get(key) is not none {
        keys.has(key) or any later in _rest.entries() { later.key == key }
      }
    }

    if @through is some(last) and entry.key > last { break }
    if not @rows.has(entry.key) { keys.push(entry.key) }
  }

  keys
}

// Replays the log, and remembers enough of it to tell which keys are newer than a chunk.
pub type Weaver {
  pub readonly position: Position,
  pub readonly remembers_from: Position,
  changed_at: Map<Key, Position> = Map(),  // Where each key was last changed. Deletes count too.

  // Every key that was ever replayed, and where. This is never forgotten, even in a crash.
  pub readonly history: ProofOnly<List<(Key, Position)>> = proof_only([]),
}
  claim every replayed in @history { replayed.1 < @position }
  claim every key, at in @changed_at { @history.has((key, at)) }
  claim every replayed in @history {
    replayed.1 < @remembers_from or (@changed_at.get(replayed.0) is some(at) and at >= replayed.1)
  }

pub fn Weaver.new(position: Position) -> Weaver { Weaver { position, remembers_from: position } }

pub spec fn Weaver.has_replayed(self, key: Key, since: Int) -> Bool {
  any replayed in @history { replayed.0 == key and replayed.1 >= since }
}

// True if the weaver has replayed this key since each position at which it held something else, as
// far back as it remembers.
pub spec fn Weaver.agrees(self, history: History, key: Key) -> Bool {
  every at in @remembers_from..@position {
    @has_replayed(key, since: at) or history.row_at(at, key) == history.row_at(@position, key)
  }
}

pub fn Weaver.replay(edit self, edit rows: Tables, change: Change) {
  claim rows.get(change.key) == change.row
  claim every other: Key {
    other == change.key or rows.get(other) == (old rows).get(other)
  }

  claim @position == old @position + 1 and @remembers_from == old @remembers_from
  claim @history == old @history + [(change.key, old @position)]

  rows.write(change)
  @changed_at[change.key] = @position
  @history = proof_only(@history + [(change.key, @position)])
  @position += 1
}

// Frees what's remembered. Chunks that were read before this point can no longer be woven in.
pub fn Weaver.forget(edit self) {
  claim @position == old @position and @history == old @history and @remembers_from == @position

  @changed_at.clear()
  @remembers_from = @position
}

// A chunk from ahead of the replay has to wait, or the replay would take its rows back in time.
pub fn Weaver.can_weave(self, chunk: Chunk) -> Bool {
  @remembers_from <= chunk.position <= @position
}

fn Weaver.is_newer(self, key: Key, chunk: Chunk) -> Bool {
  @changed_at.get(key) is some(at) and at >= chunk.position
}

// Makes the chunk's range hold what the chunk says, apart from the keys that are newer.
pub fn Weaver.weave(self, edit rows: Tables, chunk: Chunk) -> List<Difference> {
  proved require @can_weave(chunk)

  // A key that was written or deleted after the chunk was read is left as it is, and so is one
  // outside its range. Every other key gets the chunk's row, or loses its own if the chunk has
  // none.
  claim every key: Key {
    if chunk.covers(key) and not @has_replayed(key, since: chunk.position) {
      rows.get(key) == chunk.rows.get(key)
    } else {
      rows.get(key) == (old rows).get(key)
    }
  }

  // It reports just the rows that it changed.
  claim every difference in result {
    difference.found == (old rows).get(difference.key)
      and difference.expected == rows.get(difference.key)
      and difference.found != difference.expected
  }

  claim every key: Key {
    rows.get(key) == (old rows).get(key) or any difference in result { difference.key == key }
  }

  var differences = List<Difference>()
  keys = chunk.keys_with(rows)
  for index, key in keys {
    invariant every done in keys[..index] {
      @is_newer(done, chunk) or rows.get(done) == chunk.rows.get(done)
    }

    invariant every other: Key {
      rows.get(other) == (old rows).get(other)
        or (chunk.covers(other)
          and not @is_newer(other, chunk)
          and rows.get(other) == chunk.rows.get(other)
          and any difference in differences { difference.key == other })
    }

    if @is_newer(key, chunk) { continue }
    if rows.get(key) != chunk.rows.get(key) {
      differences.push(Difference { key, expected: chunk.rows.get(key), found: rows.get(key) })
      rows.write(Change { key, row: chunk.rows.get(key) })
    }
  }

  differences
}
