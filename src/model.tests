// A slow and obvious version of what edits do, which shares no logic with the program.
import ./edits { Edit }
import ./tables { Key, Row, Tables }

pub data Model { rows: Map<Key, Row> = Map(), refused: Int = 0 }

// Inserts the rows in the order of their keys, and then makes the edits.
pub fn Model.of(rows: Tables, requests: [Edit] = []) -> Model {
  var model = Model {}
  for entry in rows.rows_after(none) { model.apply(:insert(entry.key, entry.value)) }
  for request in requests { model.apply(request) }
  model
}

pub fn Model.apply(edit self, request: Edit) {
  match request {
    :insert(key, row) if not @rows.has(key) and row.links.all(link => @rows.has(link)) => {
      @rows[key] = row
    }
    :update(key, value) if @rows.has(key) => @rows[key].value = value
    :delete(key) if @rows.has(key) => {
      @rows.swap_remove(key)
      while @orphan() is some(orphan) { @rows.swap_remove(orphan) }
    }
    else => @refused += 1
  }
}

fn Model.orphan(self) -> Key? {
  for key, row in @rows {
    if row.links.any(link => not @rows.has(link)) { return key }
  }

  none
}

pub fn Model.matches(self, actual: Tables) -> Bool {
  actual.size() == @rows.size and @rows.all((key, row) => actual.get(key) == row)
}
