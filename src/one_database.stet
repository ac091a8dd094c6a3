// What the edits would do to a single database that never moved. Only proofs use this, and it
// shares no logic with src/edits.stet, which is proved to do the same.
import ./edits { Edit }
import ./tables { Key, Row, Rows, Tables }

pub spec fn holds(tables: Tables, rows: Rows) -> Bool {
  every key: Key { tables.get(key) == rows.get(key) }
}

pub spec fn is_refused(rows: Rows, request: Edit) -> Bool {
  match request {
    :insert(key, row) => rows.has(key) or any parent in row.links { not rows.has(parent) }
    :update(key, _) | :delete(key) => not rows.has(key)
  }
}

pub spec fn after_edit(rows: Rows, request: Edit) -> Rows {
  opaque
  if is_refused(rows, request) { return rows }
  match request {
    :insert(key, row) => rows.with_entry(key, row)
    :update(key, value) => rows.with_entry(key, Row { links: rows[key].links, value })
    :delete(root) => rows.filter((key, _) => not belongs_to(rows, key, root))
  }
}

// Each edit is made once, and in order.
pub spec fn after_edits(rows: Rows, requests: [Edit]) -> Rows {
  last = requests.last() else return rows
  after_edit(after_edits(rows, requests[..requests.size - 1]), last)
}

pub spec fn refusals(rows: Rows, requests: [Edit]) -> Int {
  last = requests.last() else return 0
  earlier = requests[..requests.size - 1]
  refusals(rows, earlier) + if is_refused(after_edits(rows, earlier), last) { 1 } else { 0 }
}

pub proof fn edits_add_up(rows: Rows, first: [Edit], second: [Edit]) {
  midway = after_edits(rows, first)
  claim identical(after_edits(rows, first + second), after_edits(midway, second))
  claim refusals(rows, first + second) == refusals(rows, first) + refusals(midway, second)

  if second.size > 0 { edits_add_up(rows, first, second[..second.size - 1]) }
}

// True if `key` is `root`, or links to it, directly or not.
pub spec fn belongs_to(rows: Rows, key: Key, root: Key) -> Bool {
  opaque
  any path: PathLength { reaches(rows, key, root, path.links) }
}

pub spec data PathLength { links: Int }

pub spec fn reaches(rows: Rows, key: Key, root: Key, links: Int) -> Bool {
  decreases max(links, 0)

  key == root
    or (links > 0
      and rows.get(key) is some(row)
      and any parent in row.links { reaches(rows, parent, root, links - 1) })
}

// No edit leaves a link pointing at a row that's missing.
pub proof fn links_stay_whole(rows: Rows, request: Edit) {
  require has_whole_links(rows)
  claim has_whole_links(after_edit(rows, request))

  if request is :delete(root) { belonging_spreads(rows, root) }
}

pub spec fn has_whole_links(rows: Rows) -> Bool {
  every _, row in rows {
    every parent in row.links { rows.has(parent) }
  }
}

// A row belongs to itself, and to whatever its parents belong to.
pub proof fn belonging_spreads(rows: Rows, root: Key) {
  claim belongs_to(rows, root, root) by { is_path(rows, root, root, PathLength { links: 0 }) }
  claim every child, row in rows {
    every parent in row.links {
      if belongs_to(rows, parent, root) { belongs_to(rows, child, root) }
    }
  } by {
    unfold belongs_to(rows, parent, root)
    prove every path: PathLength {
      if reaches(rows, parent, root, path.links) { belongs_to(rows, child, root) }
    } by {
      is_path(rows, child, root, PathLength { links: max(path.links, 0) + 1 })
    }
  }
}

proof fn is_path(rows: Rows, key: Key, root: Key, path: PathLength) {
  claim if reaches(rows, key, root, path.links) { belongs_to(rows, key, root) }
}

// Keys that include the root, and each child of any of them, include all that belongs to the root.
pub proof fn nothing_is_missed(rows: Rows, root: Key, found: [Key]) {
  require found.has(root), has_each_child(rows, found)
  claim every key: Key {
    if belongs_to(rows, key, root) { found.has(key) }
  } by {
    prove every path: PathLength {
      if reaches(rows, key, root, path.links) { found.has(key) }
    } by {
      no_path_leaves(rows, root, found, path.links)
    }
  }
}

pub spec fn has_each_child(rows: Rows, found: [Key]) -> Bool {
  every child, row in rows {
    every parent in row.links {
      if found.has(parent) { found.has(child) }
    }
  }
}

proof fn no_path_leaves(rows: Rows, root: Key, found: [Key], links: Int) {
  require found.has(root), has_each_child(rows, found)
  decreases max(links, 0)
  claim every key: Key {
    if reaches(rows, key, root, links) { found.has(key) }
  }

  if links > 0 { no_path_leaves(rows, root, found, links - 1) }
}
