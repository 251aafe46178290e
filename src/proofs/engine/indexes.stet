// What an index holds. None of this runs.
part of joins

spec fn key_of(row: [u32], columns: [Size]) -> [u32] {
  columns.map(column => row.get(column) else 0)
}

spec fn rows_with(key: [u32], columns: [Size], rows: [[u32]]) -> [[u32]] {
  rows.filter(row => key_of(row, columns) == key)
}

spec fn Index.cells_for(self, key: List<u32>) -> [u32] { @groups.get(key) else [] }

// Each key's group has just those of the table's first `size` rows that have that key.
spec fn Index.is_of(self, table: RowSet, columns: [Size]) -> Bool {
  opaque
  @size <= table.size and every key: List<u32> {
    is_flattened(@cells_for(key), rows_with(key, columns, table.rows[..@size]), table.width)
  }
}

// Every index is of rows that are settled, though perhaps not yet of all of them.
pub spec fn Indexes.are_of(self, tables: [RowSet], settled: [Size]) -> Bool {
  are_counts_of(settled, tables) and every at in 0..@all.size {
    (table, columns) = @all.key_at(at)
    table < tables.size
      and @all.value_at(at).size <= settled[table]
      and @all.value_at(at).is_of(tables[table], columns)
  }
}

// The index at that position is on those columns, and has all of the table's settled rows.
spec fn Indexes.is_ready(self, at: Int, table: Size, columns: [Size], settled: [Size]) -> Bool {
  0 <= at < @all.size
    and @all.key_at(at).0 == table
    and @all.key_at(at).1 == columns
    and settled.get(table) == @all.value_at(at).size
}

spec fn Indexes.is_ready_for(self, step: Step, position: Int?, settled: [Size]) -> Bool {
  at = position else return step.is_test()
  not step.is_test() and @is_ready(at, step.access.table, step.key_columns, settled)
}

proof fn new_index_is_right(table: RowSet, columns: [Size]) { claim Index {}.is_of(table, columns) }

proof fn row_is_grouped(
  before: Index,
  after: Index,
  table: RowSet,
  columns: [Size],
  key: List<u32>,
) {
  require before.is_of(table, columns), after.size == before.size + 1, after.size <= table.size
  require key == key_of(table.rows[before.size], columns)
  require every other: List<u32> {
    after.cells_for(other)
      == if other == key {
        before.cells_for(other) + table.rows[before.size]
      } else {
        before.cells_for(other)
      }
  }

  claim after.is_of(table, columns)
}

// Adding rows, or settling more of them, leaves every index right.
pub proof fn indexes_still_fit(
  indexes: Indexes,
  before: [RowSet],
  after: [RowSet],
  settled: [Size],
  more: [Size],
) {
  require indexes.are_of(before, settled), grows(before, after), are_counts_of(more, after)
  require every table in 0..settled.size { settled[table] <= more[table] }
  claim indexes.are_of(after, more)
}
