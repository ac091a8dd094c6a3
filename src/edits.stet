// What the customer's edits mean. They keep every link pointing at a row that exists.
import ./history { row_after }
import ./one_database {
  after_edit, belonging_spreads, belongs_to, has_each_child, holds, is_refused, nothing_is_missed,
}
import ./tables { Change, Key, Row, Rows, Tables }

pub type Edit =
  | insert(Key, Row)
  | update(Key, Text)  // Sets the row's value, and keeps its links.
  | delete(Key)        // Also deletes the rows that link to it, and those that link to them.

pub table Refusal | message: Str {
  row_exists      | "the row already exists"
  no_such_row     | "the row doesn't exist"
  no_such_parent  | "the row links to one that doesn't exist"
}

// Makes the edit, and returns the rows that it changed. A refused edit changes nothing.
pub fn apply(edit rows: Tables, request: Edit) -> List<Change> {
  claim if fails { identical(rows, old rows) }
  claim if succeeds {
    every key: Key { rows.get(key) == row_after((old rows).get(key), key, result) }
  }

  claim every model: Rows {
    if holds(old rows, model) {
      fails == is_refused(model, request) and holds(rows, after_edit(model, request))
    }
  }

  changes = changes_for(rows, request)
  for index, change in changes {
    invariant every key: Key {
      rows.get(key) == row_after((old rows).get(key), key, changes[..index])
    }

    rows.write(change)
  }

  changes
}

fn changes_for(rows: Tables, request: Edit) -> List<Change> {
  claim every model: Rows {
    if holds(rows, model) { fails == is_refused(model, request) }
  }

  claim if succeeds {
    every model: Rows {
      every key: Key {
        if holds(rows, model) {
          row_after(rows.get(key), key, result) == after_edit(model, request).get(key)
        }
      }
    }
  }

  match request {
    :insert(key, row) => {
      if rows.has(key) { fail Refusal.row_exists }
      if not row.links.all(parent => rows.has(parent)) { fail Refusal.no_such_parent }
      [Change { key, row }]
    }
    :update(key, value) => {
      row = rows.get(key) else fail Refusal.no_such_row
      [Change { key, row: Row { links: row.links, value } }]
    }
    :delete(key) => {
      if not rows.has(key) { fail Refusal.no_such_row }
      deletes(with_descendants(rows, key))
    }
  }
}

fn deletes(keys: [Key]) -> List<Change> {
  claim every key: Key {
    every row: Row? {
      row_after(row, key, result) == if keys.has(key) { none } else { row }
    }
  }

  keys.map(key => Change { key, row: none })
}

fn with_descendants(rows: Tables, root: Key) -> List<Key> {
  claim every model: Rows {
    if holds(rows, model) {
      every key: Key { result.has(key) == belongs_to(model, key, root) }
    }
  } by {
    if holds(rows, model) { nothing_is_missed(model, root, result) }
  }

  prove every model: Rows { belongs_to(model, root, root) } by { belonging_spreads(model, root) }
  var found = Set.of([root]), unvisited: List<Key> = [root]
  while unvisited.pop() is some(parent) {
    invariant found.has(root) and every key in unvisited { found.has(key) }
    invariant every model: Rows {
      if holds(rows, model) {
        every key in found { belongs_to(model, key, root) }
      }
    }

    invariant every key in found {
      unvisited.has(key) or every child: Key { not rows.links(child, key) or found.has(child) }
    }

    children = rows.children_of(parent)
    prove every model: Rows {
      if holds(rows, model) {
        every child in children { belongs_to(model, child, root) }
      }
    } by {
      belonging_spreads(model, root)
    }

    for index, child in children {
      invariant found.has(root) and every key in unvisited { found.has(key) }
      invariant every model: Rows {
        if holds(rows, model) {
          every key in found { belongs_to(model, key, root) }
        }
      }

      invariant every key in found {
        key == parent
          or unvisited.has(key)
          or every below: Key { not rows.links(below, key) or found.has(below) }
      }

      invariant every done in children[..index] { found.has(done) }

      if found.add(child) { unvisited.push(child) }
    }
  }

  found.keys()
}
