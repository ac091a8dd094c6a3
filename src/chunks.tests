import ./helpers { SmallId, Word, delete, key, put, put_or_delete }

fn weave_if_able(weaver: Weaver, edit rows: Tables, chunk: Chunk) -> List<Difference>? {
  if weaver.can_weave(chunk) { weaver.weave(edit rows, chunk) } else { none }
}

test "a late chunk neither overwrites an edit nor revives a deleted row" {
  chunk = Chunk.read(Tables.of([put(1, "old"), put(2, "old"), put(3, "old")]), 0, none, 9)
  var rows = Tables.new(), weaver = Weaver.new(0)
  for change in [put(1, "new"), delete(2), put(4, "new")] { weaver.replay(edit rows, change) }
  _ = weave_if_able(weaver, edit rows, chunk)
  expect rows.differences(Tables.of([put(1, "new"), put(3, "old"), put(4, "new")])).is_empty()
}

test "a chunk is refused if it's ahead of the replay, or older than what's remembered" {
  var rows = Tables.new(), weaver = Weaver.new(0)
  weaver.replay(edit rows, delete(1))
  expect [0, 1, 2].map(at => weaver.can_weave(Chunk.read(rows, at, none, 9))) == [true, true, false]

  weaver.forget()
  expect not weaver.can_weave(Chunk.read(rows, 0, none, 9))
}

test "a chunk corrects wrong, missing and extra rows, but only in its range" {
  source = Tables.of([put(1, "a"), put(2, "b"), put(4, "d"), put(5, "e")])
  var rows = Tables.of([put(1, "x"), put(2, "x"), put(3, "x"), put(5, "x")])
  differences = weave_if_able(Weaver.new(0), edit rows, Chunk.read(source, 0, key(1), 2)) else []
  expect differences.map(difference => difference.key.id) == [2, 4, 3]
  expect rows.differences(source) == [key(1), key(5)]
}

test "chunks cover every row once, whatever their size" {
  source = Tables.of([put(-3, "a"), put(0, "b"), put(7, "c"), put(8, "d")])
  size = each(1..6)
  var ids = List<Int>(), after: Key? = none
  loop {
    chunk = Chunk.read(source, 0, after, size)
    expect chunk.rows.size <= size
    ids.append(chunk.rows.keys().map(at => at.id))
    after = chunk.through else break
  }

  expect ids == [-3, 0, 7, 8]
}

test "a copy ends up like its source, whenever its chunk was read" (
  initial: List<(SmallId, Word?)>,
  before: List<(SmallId, Word?)>,
  racing: List<(SmallId, Word?)>,
) {
  var source = Tables.of(initial.map(((id, word)) => put_or_delete(id, word)))
  var rows = Tables.new(), weaver = Weaver.new(0)
  for (id, word) in before {
    source.write(put_or_delete(id, word))
    weaver.replay(edit rows, put_or_delete(id, word))
  }

  chunk = Chunk.read(source, before.size, none, 9)
  for (id, word) in racing {
    source.write(put_or_delete(id, word))
    weaver.replay(edit rows, put_or_delete(id, word))
  }

  expect weave_if_able(weaver, edit rows, chunk) is not none
  expect rows.differences(source).is_empty()
}
