import ./helpers { SmallId, Word, delete, key, put, put_or_delete }

fn linked(id: Int, parents: [Int]) -> Change {
  Change { key: key(id), row: Row { links: parents.map(key), value: "" } }
}

test "two tables share a checksum just when their rows are the same" (
  first: List<(SmallId, Word?)>,
  second: List<(SmallId, Word?)>,
) {
  a = Tables.of(first.map(((id, word)) => put_or_delete(id, word)))
  b = Tables.of(second.map(((id, word)) => put_or_delete(id, word)))
  differing = [0, 1, 2, 3, 4, 5].map(key).filter(at => a.get(at) != b.get(at))
  expect a.differences(b).sorted() == differing
  expect (a.checksum == b.checksum) == differing.is_empty()
}

test "the checksum forgets the order of writes, and rows that are gone" {
  winding = Tables.of([put(3, "x"), put(2, "b"), put(1, "old"), delete(3), put(1, "a")])
  expect winding.checksum == Tables.of([put(1, "a"), put(2, "b")]).checksum
}

test "the checksum covers each part of a row" {
  original = Change { key: key(1), row: Row { links: [key(7)], value: "a" } }
  altered = each(
    Change { ..original, key: key(2) },
    Change { ..original, key: Key { table: 1, id: 1 } },
    Change { ..original, row: Row { links: [key(8)], value: "a" } },
    Change { ..original, row: Row { links: [key(7)], value: "b" } },
  )

  expect Tables.of([original]).checksum != Tables.of([altered]).checksum
}

test "swapping two rows' values changes the checksum" {
  expect Tables.of([put(1, "a"), put(2, "b")]).checksum
    != Tables.of([put(1, "b"), put(2, "a")]).checksum
}

test "a row is a child of just the rows that it links to now" {
  var tables = Tables.of([linked(3, [1, 1]), linked(4, [1, 2])])
  expect tables.children_of(key(1)) == [key(3), key(4)]

  tables.write(linked(4, [2]))
  tables.write(delete(3))
  expect tables.children_of(key(1)).is_empty()
  expect tables.children_of(key(2)) == [key(4)]
}
