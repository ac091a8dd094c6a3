// What the customer's rows were at each position of the change log. Only proofs use this.
import ./tables { Change, Key, Row, Tables }

// The rows when the move began, and every change that either home has logged since.
pub spec data History { initial: Tables, changes: List<Change> }

// What a key that held `row` holds after these changes.
pub spec fn row_after(row: Row?, key: Key, changes: [Change]) -> Row? {
  last = changes.last() else return row
  if last.key == key { last.row } else { row_after(row, key, changes[..changes.size - 1]) }
}

pub spec fn History.row_at(self, position: Int, key: Key) -> Row? {
  opaque
  row_after(@initial.get(key), key, @changes[..max(0, min(position, @changes.size))])
}

// True if these are the changes that were logged from `start` on.
pub spec fn History.has_run(self, start: Int, run: [Change]) -> Bool {
  0 <= start <= @changes.size - run.size
    and every i in 0..run.size { run[i] == @changes[start + i] }
}

pub proof fn row_at_next(history: History, position: Int, key: Key) {
  require 0 <= position < history.changes.size

  change = history.changes[position]
  claim history.row_at(position + 1, key)
    == if change.key == key { change.row } else { history.row_at(position, key) }
}

pub spec fn History.with_changes(self, more: [Change]) -> History {
  History { initial: @initial, changes: @changes + more }
}

// More changes leave the past as it was.
pub proof fn row_at_later(history: History, more: [Change], key: Key) {
  longer = history.with_changes(more)
  claim every at in 0..=history.changes.size { longer.row_at(at, key) == history.row_at(at, key) }
  claim longer.row_at(longer.changes.size, key)
    == row_after(history.row_at(history.changes.size, key), key, more)

  row_after_both(history.initial.get(key), key, history.changes, more)
}

pub proof fn row_after_both(row: Row?, key: Key, first: [Change], second: [Change]) {
  claim row_after(row_after(row, key, first), key, second) == row_after(row, key, first + second)
}
