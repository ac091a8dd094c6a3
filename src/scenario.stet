// Reads a customer's tables, rows and edits from text. examples/bakery.txt shows the format.
import ./edits { Edit, Refusal }
import ./lines { Problem }
import ./simulation { Workload }
import ./tables { Key, Row, Tables }

pub data Scenario { table_names: List<Text>, workload: Workload }

pub fn Scenario.name_of(self, key: Key) -> Text { "{@table_names[key.table]}/{key.id}" }

type Parser {
  positions: Map<Text, Size> = Map(),
  linked_tables: List<List<Size>> = [],  // For each table, those that its rows may link to.
  rows: Tables = Tables.new(),
  stream: List<Edit> = [],
}

pub fn parse(text: Str) -> Scenario {
  var parser = Parser {}
  lines.for_each(text, line => parser.read_line(line))
  workload = Workload { rows: parser.rows, edits: parser.stream }
  Scenario { table_names: parser.positions.keys(), workload }
}

fn Parser.read_line(edit self, line: Str) {
  (head, value) = line.cut('=')
  words = head.words().list()
  match (words[..], value) {
    (["table", name, ..], none) => @add_table(name, after_arrow(words))
    (["row", name, ..], some(text)) => @add_row(@read_insert(name, after_arrow(words), text))
    (["insert", name, ..], some(text)) => @stream.push(@read_insert(name, after_arrow(words), text))
    (["update", name], some(text)) => @stream.push(:update(@read_key(name), text.trim()))
    (["delete", name], none) => @stream.push(:delete(@read_key(name)))
    else => fail Problem { message: usage(words.first() else "") }
  }
}

table usage(word: Str) -> Str {
  "table"  => "expected `table NAME [-> TABLE...]`"
  "row"    => "expected `row TABLE/ID [-> TABLE/ID...] = VALUE`"
  "insert" => "expected `insert TABLE/ID [-> TABLE/ID...] = VALUE`"
  "update" => "expected `update TABLE/ID = VALUE`"
  "delete" => "expected `delete TABLE/ID`"
  else     => "expected table, row, insert, update or delete"
}

// Returns the links in a line such as `table items -> orders products`.
fn after_arrow(words: [Str]) -> [Str] {
  match words {
    [_, _] => words[2..]
    [_, _, "->", _, ..] => words[3..]
    else => fail Problem { message: usage(words[0]) }
  }
}

fn Parser.add_table(edit self, name: Str, links: [Str]) {
  if name.has('/') {
    fail Problem { message: "a table's name can't have a slash" }
  }

  if @positions.has(name) {
    fail Problem { message: "there's already a table named {name}" }
  }

  @positions[name] = @positions.size
  @linked_tables.push(links.map(link => @find_table(link)))
}

fn Parser.add_row(edit self, insert: Edit) {
  if not @stream.is_empty() {
    fail Problem { message: "rows have to come before the edits" }
  }

  _ = edits.apply(edit @rows, insert) catch refusal { fail Problem { message: refusal.message } }
}

fn Parser.read_insert(self, name: Str, link_names: [Str], value: Str) -> Edit {
  key = @read_key(name)
  var links = List<Key>()
  for link_name in link_names {
    link = @read_key(link_name)
    if not @linked_tables[key.table].has(link.table) {
      fail Problem { message: "the table of {name} doesn't link to that of {link_name}" }
    }

    links.push(link)
  }

  :insert(key, Row { links, value: value.trim() })
}

fn Parser.read_key(self, name: Str) -> Key {
  (table_name, digits) = name.cut('/')
  id = (digits else "").to_int() else fail Problem { message: "expected TABLE/ID, not {name}" }
  Key { table: @find_table(table_name), id }
}

fn Parser.find_table(self, name: Str) -> Size {
  @positions.get(name) else fail Problem { message: "there's no table named {name}" }
}
