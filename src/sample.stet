// Makes up a shop and a stream of edits, for a run that isn't given a file.
import random
import ./edits { Edit }
import ./scenario { Scenario }
import ./simulation { Workload }
import ./tables { Key, Row, Tables }

type Table = customers | products | orders | items

const customer = Key { table: Int(Table.customers), id: 1 }

// The customer's own row is always there.
pub type RowCount = Int where 1 <= it <= 1 << 56

type Shop {
  rng: random.Rng,
  rows: Tables = Tables.new(),
  inserted: Map<Table, List<Key>> = Map(),  // Some of these have been deleted since.
  deleted: List<Key> = [],
  stamp: Size = 0,
}

pub fn generate(row_count: RowCount, edit_count: Size, seed: Int) -> Scenario {
  var shop = Shop { rng: random.new(seed) }
  shop.apply(:insert(customer, Row { value: "Corner Bakery" }))
  while shop.rows.size() < row_count { shop.apply(shop.make_insert()) }

  rows = copy shop.rows
  var stream = List<Edit>()
  for _ in 0..edit_count {
    request = shop.make_edit()
    shop.apply(request)
    stream.push(request)
  }

  table_names = Table.all.map(table => "{table.name}")
  Scenario { table_names, workload: Workload { rows, edits: stream } }
}

fn Shop.apply(edit self, request: Edit) {
  _ = edits.apply(edit @rows, request) catch _ { panic("the shop only makes edits that succeed") }
  match request {
    :insert(key, _) => @inserted.get_or_insert(Table.all[key.table], []).push(key)
    :update(_, _) => {}
    :delete(key) => @deleted.push(key)
  }
}

// Deletes take other rows with them, so there are fewer of them than inserts.
fn Shop.make_edit(edit self) -> Edit {
  table = @choose_table()
  key = @choose_row(table) else return @make_insert()
  match @rng.below(100) {
    0..=49 => :update(key, @new_value())
    50..=64 => :delete(key)
    else => @make_insert()
  }
}

fn Shop.make_insert(edit self) -> Edit {
  var table = @choose_table(), links: List<Key> = [customer]
  if table is :items {
    match (@choose_row(:orders), @choose_row(:products)) {
      (some(order), some(product)) => links = [order, product]
      (none, _) => table = :orders
      (_, none) => table = :products
    }
  }

  :insert(@free_key(table), Row { links, value: @new_value() })
}

fn Shop.choose_table(edit self) -> Table {
  match @rng.below(10) {
    0 => :products
    1..=3 => :orders
    else => :items
  }
}

fn Shop.choose_row(edit self, table: Table) -> Key? {
  edit keys = @inserted.get(table) else return none
  while not keys.is_empty() {
    index = @rng.below(keys.size)
    if @rows.has(keys[index]) { return keys[index] }
    keys.swap_remove(index)
  }

  none
}

// Ids are scattered, so inserts land on both sides of a copy's cursor, and deleted ids come back.
fn Shop.free_key(edit self, table: Table) -> Key {
  if @deleted.last() is some(key) and key.table == Int(table) and not @rows.has(key) { return key }
  loop {
    key = Key { table: Int(table), id: 1 + @rng.below(10 * @rows.size()) }
    if not @rows.has(key) { return key }
  }
}

// No two writes have the same value, so a stale row can't pass for a current one.
fn Shop.new_value(edit self) -> Text {
  @stamp += 1
  "value {@stamp}"
}
