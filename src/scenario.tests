const bakery: [u8] = embed "../examples/bakery.txt"

test "the example has its tables, rows and edits" {
  scenario = parse(bakery.utf8_lossy())
  expect scenario.table_names == ["customers", "products", "orders", "items"]
  expect scenario.workload.rows.size() == 8 and scenario.workload.edits.size == 10

  item = Key { table: 3, id: 3 }
  expect scenario.name_of(item) == "items/3"
  expect scenario.workload.rows.get(item)
    == Row { links: [Key { table: 2, id: 2 }, Key { table: 1, id: 2 }], value: "30" }
}

test "a table may link to itself, and a value may be empty or hold any text" {
  text = "table t -> t\r\n  insert t/-1 -> t/2 =\r\n\r\nupdate t/2 = a = b # c\r\ndelete t/2"
  second = Key { table: 0, id: 2 }
  expect parse(text).workload.edits == [
    :insert(Key { table: 0, id: -1 }, Row { links: [second], value: "" }),
    :update(second, "a = b # c"),
    :delete(second),
  ]
}

// Returns what's wrong with the last of these lines, which follow two tables and a row.
fn problem_with(lines: Str) -> Text {
  _ = parse("table a\ntable b -> a\nrow a/1 = x\n{lines}") catch e {
    expect e.number == 3 + lines.lines().size
    return e.problem
  }

  "nothing"
}

test problem_with {
  "row b/1 -> a/1 = x"            => "nothing"
  "drop a"                        => "expected table, row, insert, update or delete"
  "= x"                           => "expected table, row, insert, update or delete"
  "table a"                       => "there's already a table named a"
  "table c/d"                     => "a table's name can't have a slash"
  "table c -> d"                  => "there's no table named d"
  "table c a"                     => "expected `table NAME [-> TABLE...]`"
  "row a/2"                       => "expected `row TABLE/ID [-> TABLE/ID...] = VALUE`"
  "row a/1 = y"                   => "the row already exists"
  "row b/1 -> a/2 = x"            => "the row links to one that doesn't exist"
  "row a/2 -> a/1 = x"            => "the table of a/2 doesn't link to that of a/1"
  "insert b/1 -> = x"             => "expected `insert TABLE/ID [-> TABLE/ID...] = VALUE`"
  "update a/1 -> a/1 = x"         => "expected `update TABLE/ID = VALUE`"
  "delete a/1 = x"                => "expected `delete TABLE/ID`"
  "delete a"                      => "expected TABLE/ID, not a"
  "delete a/99999999999999999999" => "expected TABLE/ID, not a/99999999999999999999"
  "delete a/1\nrow a/2 = x"       => "rows have to come before the edits"
}

type LineKind = blank | comment | update

table LineEnd | text: Str {
  lf          | "\n"
  cr_lf       | "\r\n"
  cr          | "\r"
}

test "however its lines end, a file is read whole or refused at its first lone CR" (
  lines: List<(LineKind, LineEnd)>,
) {
  var text = "table a\n", expected = List<Edit>()
  for index, (kind, end) in lines {
    match kind {
      :blank => {}
      :comment => text.add("# note")
      :update => {
        text.add("update a/{index} = x")
        expected.push(:update(Key { table: 0, id: index }, "x"))
      }
    }

    text.add(end.text)
  }

  if text.replace("\r\n", "\n").cut('\r') is (before, some(_)) {
    number = before.count("\n") + 1
    _ = parse(text) catch bad {
      expect bad.number == number and bad.problem.contains("carriage return")
      return
    }

    panic("line {number} wasn't refused")
  }

  expect parse(text).workload.edits == expected
}
