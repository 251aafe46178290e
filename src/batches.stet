// Picks out the new rows that a rule can use. If a thousand rules each want a few of a million new
// rows, it's far quicker to group the rows once than for each rule to go through them all.
part of joins

// Grouping the rows only pays if this many conditions read them.
const many_readers = 8

// Selecting takes about as long as trying a rule on this many rows.
const many_rows = 32

// Finding a value that a variable could have takes about as long as trying this many rows.
const rows_per_value = 8

// A table is only indexed for a probe if the readers would try this many rows for each of its own.
const rows_per_indexed_row = 64

// The rows of a table from `first` up to `end`, or just the chosen ones of those.
type Selection { first: Size, end: Size, chosen: List<u32>? = none }

fn Selection.size(self) -> Int { @chosen?.size else @end - @first }

fn Selection.position(self, at: Int) -> Int {
  if @chosen is some(positions) { positions[at] } else { @first + at }
}

// The rows that are new in one round, which `reader_count` conditions are about to read.
pub type Batch {
  pub readonly table: Size,
  pub readonly first: Size,
  pub readonly end: Size,
  reader_count: Size,
  // For some of the columns, the positions of the rows that have each value there.
  by_column: Map<Size, Map<u32, List<u32>>> = Map(),
}

pub fn Batch.new(table: Size, first: Size, end: Size, reader_count: Size) -> Batch {
  Batch { table, first, end, reader_count }
}

// For each of a rule's registers, all the values that it could have, if those are known.
type Possible = List<Set<u32>?>

// Returns rows that include all those with which the rule's conditions can be met. Starting from
// the rule's constants and its small tables, it finds the values that each variable could have, for
// as long as that's cheaper than reading the rows that are left.
fn Batch.select(
  edit self,
  rule: CompiledRule,
  trigger: Access,
  settled: [Size],
  tables: [RowSet],
  edit indexes: Indexes,
) -> Selection {
  var selection = Selection { first: @first, end: @end }
  if @reader_count < many_readers or selection.size() < many_rows { return selection }

  // Thousands of rules may each be waiting for a constant of their own, so this has to be quick.
  for column, register in trigger.registers {
    if register < rule.variable_count { continue }
    @group_by(column, tables[@table])
    if not @by_column[column].has(rule.registers[register]) {
      return Selection { ..selection, chosen: [] }
    }
  }

  var possible: Possible = List.filled_by(rule.registers.size, register => {
    if register < rule.variable_count { none } else { Set.of([rule.registers[register]]) }
  })

  max_indexed = selection.size() * @reader_count / rows_per_indexed_row
  for _ in 0..=rule.variable_count {
    for column, register in trigger.registers {
      values = possible[register] else continue
      @narrow(edit selection, column, values, tables[@table])
    }

    probe =
      rule.cheapest_probe(trigger, possible, max_indexed, settled, tables, edit indexes) else break
    if probe.row_count * rows_per_value >= selection.size() { break }
    probe.run(edit possible, settled, tables, edit indexes)
  }

  selection
}

// Selects the rows that have one of the values in that column, if they're much fewer.
fn Batch.narrow(
  edit self,
  edit selection: Selection,
  column: Size,
  values: Set<u32>,
  rows: RowSet,
) {
  @group_by(column, rows)
  groups = @by_column[column]
  if 2 * values.keys().sum(value => groups.get(value)?.size else 0) > selection.size() { return }

  var chosen = List<u32>()
  for value in values { chosen.extend(groups.get(value) else []) }
  selection.chosen = chosen
}

fn Batch.group_by(edit self, column: Size, rows: RowSet) {
  if @by_column.has(column) { return }
  var groups = Map<u32, List<u32>>()
  for position in @first..@end {
    groups.get_or_insert(rows.row(position)[column], []).push(u32(position))
  }

  @by_column[column] = groups
}

// A look at the rows of a condition that have a possible value in one column, or at all its rows.
type Probe { access: read Access, column: Size?, row_count: Int }

// Returns the probe with the fewest rows, of those that would find the values of another variable.
fn CompiledRule.cheapest_probe(
  self,
  trigger: Access,
  possible: Possible,
  max_indexed: Int,
  settled: [Size],
  tables: [RowSet],
  edit indexes: Indexes,
) -> Probe? {
  from self

  var probes = List<Probe>()
  for access in @body {
    if access == trigger or access.registers.all(register => possible[register] is not none) {
      continue
    }

    probes.push(Probe { access, column: none, row_count: settled[access.table] })
    for column, register in access.registers {
      values = possible[register] else continue
      if settled[access.table] > max_indexed and not indexes.all.has((access.table, [column])) {
        continue
      }

      position = indexes.prepare(access.table, [column], tables, settled)
      groups = indexes.all.value_at(position).groups
      cell_count = values.keys().sum(value => groups.get([value])?.size else 0)
      probes.push(Probe { access, column, row_count: cell_count / access.registers.size })
    }
  }

  probes.min_by(probe => probe.row_count)
}

// Notes the values that the probe's rows give to each variable that had none.
fn Probe.run(
  self,
  edit possible: Possible,
  settled: [Size],
  tables: [RowSet],
  edit indexes: Indexes,
) {
  rows = @rows(possible, settled, tables, edit indexes)
  for column, register in @access.registers {
    if possible[register] is none { possible[register] = Set.of(rows.map(row => row[column])) }
  }
}

fn Probe.rows(
  self,
  possible: Possible,
  settled: [Size],
  tables: [RowSet],
  edit indexes: Indexes,
) -> List<List<u32>> {
  table = @access.table
  column = @column else return List.filled_by(settled[table], at => copy tables[table].row(at))
  position = indexes.prepare(table, [column], tables, settled)
  var rows = List<List<u32>>()
  for value in possible[@access.registers[column]] else panic("a probe's column has values") {
    group = indexes.all.value_at(position).groups.get([value]) else continue
    for row in group.chunks(@access.registers.size) { rows.push(row) }
  }

  rows
}
