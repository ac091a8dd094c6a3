// What the customer's edits mean. They keep every link pointing at a row that exists.
import ./history { row_after }
import ./tables { Change, Key, Row, Tables }

pub type Edit =
  | insert(Key, Row)
  | update(Key, Text)  // Sets the row's value, and keeps its links.
  | delete(Key)        // Also deletes the rows that link to it, and those that link to them.

pub table Refusal | message: Str {
  row_exists      | "the row already exists"
  no_such_row     | "the row doesn't exist"
  no_such_parent  | "the row links to one that doesn't exist"
}

// Makes the edit, and returns the rows that it changed. A refused edit changes nothing.
pub fn apply(edit rows: Tables, request: Edit) -> List<Change> {
  claim if fails { identical(rows, old rows) }
  claim if succeeds {
    every key: Key { rows.get(key) == row_after((old rows).get(key), key, result) }
  }

  changes = changes_for(rows, request)
  for index, change in changes {
    invariant every key: Key {
      rows.get(key) == row_after((old rows).get(key), key, changes[..index])
    }

    rows.write(change)
  }

  changes
}

fn changes_for(rows: Tables, request: Edit) -> List<Change> {
  match request {
    :insert(key, row) => {
      if rows.has(key) { fail Refusal.row_exists }
      if not row.links.all(parent => rows.has(parent)) { fail Refusal.no_such_parent }
      [Change { key, row }]
    }
    :update(key, value) => {
      row = rows.get(key) else fail Refusal.no_such_row
      [Change { key, row: Row { links: row.links, value } }]
    }
    :delete(key) => {
      if not rows.has(key) { fail Refusal.no_such_row }
      with_descendants(rows, key).map(doomed => Change { key: doomed, row: none })
    }
  }
}

fn with_descendants(rows: Tables, root: Key) -> List<Key> {
  var found = Set.of([root]), unvisited: List<Key> = [root]
  while unvisited.pop() is some(parent) {
    for child in rows.children_of(parent) {
      if found.add(child) { unvisited.push(child) }
    }
  }

  found.keys()
}
