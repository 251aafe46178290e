// Groups a table's settled rows by some of their columns, so that a join can look them up.
part of joins

// A table's first `size` rows, grouped by their key. Each group has its rows end to end.
type Index { size: Size = 0, groups: Map<List<u32>, List<u32>> = Map() }

// Indexes are made when a plan first needs them, and are found by their table and key columns.
pub type Indexes { all: Map<(Size, List<Size>), Index> = Map() }

pub fn Indexes.new() -> Indexes { Indexes {} }

// Returns the position of the table's index on those columns, which then has its settled rows.
fn Indexes.prepare(
  edit self,
  table: Size,
  columns: List<Size>,
  tables: [RowSet],
  settled: [Size],
) -> Int {
  claim if (old self).are_of(tables, settled) {
    @are_of(tables, settled) and @is_ready(result, table, columns, settled)
  }

  // An index that was ready still is.
  claim @all.size >= old @all.size
  claim every at in 0..old @all.size {
    @all.key_at(at) == (old @all).key_at(at)
      and @all.value_at(at).size >= (old @all).value_at(at).size
  }

  position = @all.position_or_insert((table, columns), Index {})
  @all.value_at(position).catch_up(tables[table], columns, settled[table])
  proof new_index_is_right(tables[table], columns)
  position
}

fn Index.catch_up(edit self, rows: RowSet, columns: [Size], size: Size) {
  claim @size == max(old @size, size)
  claim if (old self).is_of(rows, columns) and size <= rows.size { @is_of(rows, columns) }

  var key = List<u32>()
  while @size < size {
    invariant old @size <= @size <= max(old @size, size)
    invariant if (old self).is_of(rows, columns) and size <= rows.size { @is_of(rows, columns) }

    spec before = self
    row = rows.row(@size)
    key.clear()
    for at, column in columns {
      invariant key == key_of(row, columns[..at])

      key.push(row[column])
    }

    @groups.get_or_insert(key, []).extend(row)
    @size += 1
    prove if before.is_of(rows, columns) and size <= rows.size { @is_of(rows, columns) } by {
      row_is_grouped(before, self, rows, columns, key)
    }
  }
}

// Returns the rows that agree with the registers in the index's columns, end to end.
fn Index.cells_matching(
  self,
  access: Access,
  columns: [Size],
  registers: [u32],
  edit key: List<u32>,
) -> [u32] {
  from self

  key.clear()
  for column in columns { key.push(registers[access.registers[column]]) }
  @groups.get(key) else []
}

// Returns the rows that have one of the values in the index's only column.
fn Index.rows_having(
  self,
  values: Set<u32>,
  column: ProofOnly<Size>,
  table: RowSet,
) -> List<List<u32>> {
  proved require @is_of(table, [column]), @size <= table.size
  claim every row in table.rows[..@size] {
    if values.has(row.get(column) else 0) { result.has(row) }
  }

  var rows = List<List<u32>>()
  for at, value in values.keys() {
    invariant every row in table.rows[..@size] {
      if values.keys()[..at].has(row.get(column) else 0) { rows.has(row) }
    }

    group = @groups.get([value]) else []
    spec wanted = rows_with([value], [column], table.rows[..@size])
    found = unflattened(group, table.width, proof_only(wanted))
    prove every row in table.rows[..@size] {
      if (row.get(column) else 0) == value { wanted.has(row) }
    }

    rows.append(found)
  }

  rows
}

fn unflattened(cells: [u32], width: Size, rows: ProofOnly<List<List<u32>>>) -> List<List<u32>> {
  require width > 0
  proved require is_flattened(cells, rows, width)
  claim result == rows

  List.filled_by(cells.size / width, at => copy cells[at * width..(at + 1) * width])
}
