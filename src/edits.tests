import ./helpers { SmallEdit, delete, key, put }
import ./model { Model }

fn insert(id: Int, parents: [Int]) -> Edit {
  :insert(key(id), Row { links: parents.map(key), value: "" })
}

test "edits agree with a plain model" (requests: List<SmallEdit>) {
  var rows = Tables.new(), model = Model {}, refused = 0
  for request in [insert(0, []), insert(1, [0])] + requests.map(small => small.full()) {
    _ = apply(edit rows, request) catch _ { refused += 1 }
    model.apply(request)
    expect model.matches(rows) and refused == model.refused
  }
}

test "a delete takes each row below it once, even one that it reaches in two ways" {
  var rows = Tables.new()
  for request in [insert(1, []), insert(2, [1]), insert(3, [1]), insert(4, [2, 3]), insert(5, [])] {
    _ = apply(edit rows, request)
  }

  expect apply(edit rows, :delete(key(1))) == [delete(1), delete(2), delete(3), delete(4)]
  expect rows.size() == 1
}

test "each refusal has its reason" {
  var rows = Tables.of([put(1, "a")])
  expect apply(edit rows, insert(1, [])) fails :row_exists
  expect apply(edit rows, insert(2, [2])) fails :no_such_parent
  expect apply(edit rows, :update(key(2), "b")) fails :no_such_row
  expect apply(edit rows, :delete(key(2))) fails :no_such_row
}
