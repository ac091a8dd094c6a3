import ./edits { Edit }
import ./excerpt { Excerpt }
import ./tables { Change, Key, Row }

// With so few ids and values, generated changes often meet at the same row.
pub type SmallId = Int where 0 <= it <= 5
pub type Word = red | green | blue

pub fn key(id: Int) -> Key { Key { table: 0, id } }

pub fn put(id: Int, value: Str) -> Change { Change { key: key(id), row: Row { value } } }

pub fn delete(id: Int) -> Change { Change { key: key(id), row: none } }

pub fn put_or_delete(id: Int, word: Word?) -> Change {
  if word is some(value) { put(id, value.name) } else { delete(id) }
}

// These edits, in a stream that has `start` others before them.
pub fn edits_from(start: Size, requests: List<Edit>) -> Excerpt {
  stream = List.filled(start, Edit.delete(key(1))) + requests
  Excerpt { stream: Frozen.of(stream), start, end: start + requests.size }
}

pub type SmallEdit = insert(SmallId, List<SmallId>, Word) | update(SmallId, Word) | delete(SmallId)

pub fn SmallEdit.full(self) -> Edit {
  match self {
    :insert(id, parents, word) => {
      :insert(key(id), Row { links: parents.first_items(2).map(at => key(at)), value: word.name })
    }
    :update(id, word) => :update(key(id), word.name)
    :delete(id) => :delete(key(id))
  }
}
