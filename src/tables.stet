// The customer's linked tables, as one database holds them.
import sha256
import sorted

// Names a row. `table` is the table's position among the customer's tables.
pub data Key { table: Size, id: Int }

pub Key is Ordered

// `links` are the rows that this one belongs to, which SQL calls its foreign keys.
pub data Row { links: List<Key> = [], value: Text }

// What one key holds from now on. A delete has no row.
pub data Change { key: Key, row: Row? }

// The sum of every row's hash. It doesn't depend on the order of the writes, and a write updates it
// without reading other rows, so two databases can compare all their rows in an instant.
pub type Checksum = i128

// Rows as a proof sees them.
pub type Rows = SpecMap<Key, Row>

pub type Tables {
  rows: sorted.SortedMap<Key, Row> = sorted.SortedMap.new(),
  children: Map<Key, Set<Key>> = Map(),  // For each key, the rows that link to it.
  pub readonly checksum: Checksum = 0,
}
  claim @rows.is_valid()
  claim @checksum == @rows.entries().sum(entry => hash(entry.key, entry.value))
  claim every parent: Key {
    every child: Key {
      is_listed(@children, parent, child)
        == (@rows.get(child) is some(row) and row.links.has(parent))
    }
  }

spec fn is_listed(children: Map<Key, Set<Key>>, parent: Key, child: Key) -> Bool {
  children.get(parent) is some(keys) and keys.has(child)
}

pub fn Tables.new() -> Tables { Tables {} }

pub fn Tables.of(changes: [Change]) -> Tables {
  var tables = Tables.new()
  for change in changes { tables.write(change) }
  tables
}

pub fn Tables.size(self) -> Size { @rows.size }

pub fn Tables.has(self, key: Key) -> Bool { @rows.has(key) }

pub fn Tables.get(self, key: Key) -> Row? { @rows.get(key) }

pub spec fn Tables.contents(self) -> Rows {
  opaque

  claim every key: Key { result.get(key) == @get(key) }

  rows_of(@rows.entries())
}

spec fn rows_of(entries: [sorted.Entry<Key, Row>]) -> Rows {
  claim every key: Key {
    at = sorted.index_of(entries, key)
    result.get(key) == if at < 0 { none } else { entries[at].value }
  }

  first = entries.first() else return SpecMap<Key, Row>()
  rows_of(entries[1..]).with_entry(first.key, first.value)
}

// Every key is past none.
pub spec fn is_past(key: Key, bound: Key?) -> Bool { bound is not some(last) or key > last }

// What's left to visit is in key order, and has only rows of these tables that are past `after`.
pub spec fn Tables.is_rest(self, rest: sorted.Iter<Key, Row>, after: Key?) -> Bool {
  rest.is_valid() and not rest.is_reversed() and every entry in rest.entries() {
    is_past(entry.key, after) and @get(entry.key) == entry.value
  }
}

// Returns the rows in key order, starting past `after`, or at the first if that's none.
pub fn Tables.rows_after(self, after: Key?) -> sorted.Iter<Key, Row> {
  claim @is_rest(result, after)
  claim every key: Key {
    if is_past(key, after) and @get(key) is not none {
      any entry in result.entries() { entry.key == key }
    }
  }

  if after is some(key) { @rows.iter().greater_than(key) } else { @rows.iter() }
}

pub spec fn Tables.links(self, child: Key, parent: Key) -> Bool {
  @get(child) is some(row) and row.links.has(parent)
}

pub fn Tables.children_of(self, key: Key) -> List<Key> {
  claim every child: Key { result.has(child) == @links(child, key) }

  if @children.get(key) is some(keys) { keys.keys() } else { [] }
}

// Links aren't checked here, since a copy gets rows in any order and may see a child first.
pub fn Tables.write(edit self, change: Change) {
  claim @get(change.key) == change.row
  claim every other: Key { other == change.key or @get(other) == (old self).get(other) }

  key = change.key
  before = if change.row is some(row) { @rows.put(key, row) } else { @rows.remove(key) }
  if before is some(replaced) {
    @checksum -= hash(key, replaced)
    unlink(edit @children, replaced.links, key)
  }

  if change.row is some(row) {
    @checksum += hash(key, row)
    link(edit @children, row.links, key)
  }
}

fn link(edit children: Map<Key, Set<Key>>, parents: [Key], child: Key) {
  claim every above: Key {
    every below: Key {
      is_listed(children, above, below)
        == (is_listed(old children, above, below) or (below == child and parents.has(above)))
    }
  }

  for index, parent in parents {
    invariant every above: Key {
      every below: Key {
        is_listed(children, above, below)
          == (is_listed(old children, above, below)
            or (below == child and parents[..index].has(above)))
      }
    }

    children.get_or_insert(parent, Set()).add(child)
  }
}

fn unlink(edit children: Map<Key, Set<Key>>, parents: [Key], child: Key) {
  claim every above: Key {
    every below: Key {
      is_listed(children, above, below)
        == (is_listed(old children, above, below) and not (below == child and parents.has(above)))
    }
  }

  for index, parent in parents {
    invariant every above: Key {
      every below: Key {
        is_listed(children, above, below)
          == (is_listed(old children, above, below)
            and not (below == child and parents[..index].has(above)))
      }
    }

    edit siblings = children.get(parent) else continue  // The row linked to this parent twice.
    siblings.swap_remove(child)
    if siblings.is_empty() { children.swap_remove(parent) }
  }
}

// Customers choose their values, so this mustn't be a hash that can be run backward.
fn hash(key: Key, row: Row) -> u64 {
  var hasher = sha256.Sha256.new()
  add_key(edit hasher, key)
  hasher.add(u64(row.links.size).le_bytes())
  for parent in row.links { add_key(edit hasher, parent) }
  hasher.add(row.value)
  hasher.digest().le64(0) else panic("a digest has 32 bytes")
}

fn add_key(edit hasher: sha256.Sha256, key: Key) {
  hasher.add(u64(key.table).le_bytes())
  hasher.add(u64.wrap(key.id).le_bytes())
}

// Returns the keys at which the two differ, by reading every row of both.
pub fn Tables.differences(self, other: Tables) -> List<Key> {
  claim every key: Key { result.has(key) == (@get(key) != other.get(key)) }

  var keys = List<Key>()
  for entry in @rows_after(none) {
    invariant @is_rest(_rest, none)
    invariant every key in keys { @get(key) != other.get(key) }
    invariant every key: Key {
      if @get(key) is not none and @get(key) != other.get(key) {
        keys.has(key) or any later in _rest.entries() { later.key == key }
      }
    }

    if other.rows.get(entry.key) != entry.value { keys.push(entry.key) }
  }

  for entry in other.rows_after(none) {
    invariant other.is_rest(_rest, none)
    invariant every key in keys { @get(key) != other.get(key) }
    invariant every key: Key {
      if @get(key) != other.get(key) {
        keys.has(key) or (@get(key) is none and any later in _rest.entries() { later.key == key })
      }
    }

    if not @has(entry.key) { keys.push(entry.key) }
  }

  keys
}
