import ./tables { Change, Key, Row }

// With so few ids and values, generated steps often meet at the same row.
pub type SmallId = Int where 0 <= it <= 5
pub type Word = red | green | blue

pub fn key(id: Int) -> Key { Key { table: 0, id } }

pub fn put(id: Int, value: Str) -> Change { Change { key: key(id), row: Row { value } } }

pub fn delete(id: Int) -> Change { Change { key: key(id), row: none } }

pub fn put_or_delete(id: Int, word: Word?) -> Change {
  if word is some(value) { put(id, value.name) } else { delete(id) }
}
