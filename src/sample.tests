import ./model { Model }

test "a sample has the sizes that were asked for, and its edits all succeed" (
  more_rows: u8,
  edit_count: u8,
  seed: Int,
) {
  workload = generate(Int(more_rows) + 1, edit_count, seed).workload
  expect workload.rows.size() == Int(more_rows) + 1 and workload.edits.size == edit_count
  expect Model.of(workload.rows, workload.edits).refused == 0
}

test "a sample has cascading deletes, and deleted rows that come back" {
  workload = generate(100, 300, 1).workload
  var rows = copy workload.rows, gone = Set<Key>(), cascades = 0, returns = 0
  for request in workload.edits {
    changes = edits.apply(edit rows, request)
    if changes.size > 1 { cascades += 1 }
    if request is :delete(key) { gone.add(key) }
    if request is :insert(key, _) and gone.has(key) { returns += 1 }
  }

  expect cascades >= 5 and returns >= 5
}
