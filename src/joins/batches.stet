// Picks out the new rows that a rule can use. If a thousand rules each want a few of a million new
// rows, it's far quicker to group the rows once than for each rule to go through them all.
part of joins

// Grouping the rows only pays if this many conditions read them.
const many_readers = 8

// Selecting takes about as long as trying a rule on this many rows.
const many_rows = 32

// Finding a value that a variable could have takes about as long as trying this many rows.
const rows_per_value = 8

// A table is only indexed for a probe if the readers would try this many rows for each of its own.
const rows_per_indexed_row = 64

// The rows that are new in one round, which `reader_count` conditions are about to read.
pub type Batch {
  pub readonly table: Size,
  pub readonly first: Size,
  pub readonly end: Size,
  reader_count: Size,
  // For some of the columns, the positions of the rows that have each value there.
  by_column: Map<Size, Map<u32, List<u32>>> = Map(),
  // The table's rows up to `end`, for claims.
  pub readonly rows: ProofOnly<List<List<u32>>>,
}
  claim @first <= @end, @end == @rows.size
  claim every column, groups in @by_column { are_groups_of(groups, @rows, @first, column) }

pub fn Batch.new(
  table: Size,
  first: Size,
  end: Size,
  reader_count: Size,
  rows: ProofOnly<List<List<u32>>>,
) -> Batch {
  proved require first <= end, end == rows.size

  Batch { table, first, end, reader_count, rows }
}

// For each of a rule's registers, all the values that it could have, if those are known.
type Possible = List<Set<u32>?>

// Returns rows that include all those with which the rule's conditions can be met. Starting from
// the rule's constants and its small tables, it finds the values that each variable could have, for
// as long as that's cheaper than reading the rows that are left.
fn Batch.select(
  edit self,
  rule: CompiledRule,
  trigger: Access,
  settled: [Size],
  tables: [RowSet],
  edit indexes: Indexes,
) -> Selection {
  spec model = first_rows(tables, settled)
  proved require is_runnable(rule, tables), indexes.are_of(tables, settled)
  proved require rule.body.has(trigger), trigger.table == @table, @is_of(model)
  claim indexes.are_of(tables, settled), @is_served_by(result, rule, trigger, model)
  claim @table == old @table, @first == old @first, @rows == old @rows

  var selection = Selection { first: @first, end: @end }
  if @reader_count < many_readers or selection.size() < many_rows { return selection }

  // Thousands of rules may each be waiting for a constant of their own, so this has to be quick.
  for column, register in trigger.registers {
    invariant @table == old @table, @first == old @first, @rows == old @rows

    if register < rule.variable_count { continue }
    @group_by(column, tables[@table])
    if not @by_column[column].has(rule.registers[register]) {
      return Selection { ..selection, chosen: [] }
    }
  }

  var possible: Possible = List.filled_by(rule.registers.size, register => {
    if register < rule.variable_count { none } else { Set.of([rule.registers[register]]) }
  })

  max_indexed = selection.size() * @reader_count / rows_per_indexed_row
  for _ in 0..=rule.variable_count {
    invariant @table == old @table, @first == old @first, @rows == old @rows
    invariant indexes.are_of(tables, settled), are_possible(possible, rule, model)
    invariant @is_served_by(selection, rule, trigger, model)

    for column, register in trigger.registers {
      invariant @table == old @table, @first == old @first, @rows == old @rows
      invariant @is_served_by(selection, rule, trigger, model)

      values = possible[register] else continue
      @narrow(edit selection, column, values, tables[@table])
    }

    probe =
      rule.cheapest_probe(trigger, possible, max_indexed, settled, tables, edit indexes) else break
    if probe.row_count * rows_per_value >= selection.size() { break }
    probe.run(proof_only(rule), edit possible, settled, tables, edit indexes)
  }

  selection
}

// Selects the rows that have one of the values in that column, if they're much fewer.
fn Batch.narrow(
  edit self,
  edit selection: Selection,
  column: Size,
  values: Set<u32>,
  rows: RowSet,
) {
  proved require @rows.is_prefix_of(rows.rows), selection.fits(@end), selection.end == @end
  claim @table == old @table, @first == old @first, @rows == old @rows
  claim selection.fits(@end), selection.end == @end
  claim selection == old selection or every position, row in @rows {
    if position >= @first and values.has(row.get(column) else 0) { selection.has(position) }
  }

  @group_by(column, rows)
  groups = @by_column[column]
  if 2 * values.keys().sum(value => groups.get(value)?.size else 0) > selection.size() { return }

  var chosen = List<u32>()
  for at, value in values.keys() {
    invariant every position in chosen { position < @end }
    invariant every done in values.keys()[..at] {
      every position in (groups.get(done) else []) { chosen.has(position) }
    }

    chosen.extend(groups.get(value) else [])
  }

  selection.chosen = chosen
}

fn Batch.group_by(edit self, column: Size, rows: RowSet) {
  proved require @rows.is_prefix_of(rows.rows)
  claim @by_column.has(column)
  claim @table == old @table, @first == old @first, @rows == old @rows

  if @by_column.has(column) { return }
  var groups = Map<u32, List<u32>>()
  for position in @first..@end {
    invariant are_groups_of(groups, @rows[..position], @first, column)

    groups.get_or_insert(rows.row(position)[column], []).push(u32(position))
  }

  @by_column[column] = groups
}

// A look at the rows of a condition that have a possible value in one column, or at all its rows.
type Probe { access: read Access, column: Size?, row_count: Int }

// Returns the probe with the fewest rows, of those that would find the values of another variable.
fn CompiledRule.cheapest_probe(
  self,
  trigger: Access,
  possible: Possible,
  max_indexed: Int,
  settled: [Size],
  tables: [RowSet],
  edit indexes: Indexes,
) -> Probe? {
  from self
  proved require indexes.are_of(tables, settled)
  claim indexes.are_of(tables, settled)
  claim if result is some(probe) { @body.has(probe.access) }

  var probes = List<Probe>()
  for access in @body {
    if access == trigger or access.registers.all(register => possible[register] is not none) {
      continue
    }

    probes.push(Probe { access, column: none, row_count: settled[access.table] })
    for column, register in access.registers {
      values = possible[register] else continue
      if settled[access.table] > max_indexed and not indexes.all.has((access.table, [column])) {
        continue
      }

      position = indexes.prepare(access.table, [column], tables, settled)
      groups = indexes.all.value_at(position).groups
      cell_count = values.keys().sum(value => groups.get([value])?.size else 0)
      probes.push(Probe { access, column, row_count: cell_count / access.registers.size })
    }
  }

  probes.min_by(probe => probe.row_count)
}

// Notes the values that the probe's rows give to each variable that had none.
fn Probe.run(
  self,
  rule: ProofOnly<CompiledRule>,
  edit possible: Possible,
  settled: [Size],
  tables: [RowSet],
  edit indexes: Indexes,
) {
  spec model = first_rows(tables, settled)
  proved require is_runnable(rule, tables), rule.body.has(@access)
  proved require indexes.are_of(tables, settled), are_possible(possible, rule, model)
  claim indexes.are_of(tables, settled), are_possible(possible, rule, model)

  rows = @rows(possible, settled, tables, edit indexes)
  prove every valuation: Valuation {
    if model.meets_body(rule, valuation.values) { rows.has(project(@access, valuation.values)) }
  }

  for column, register in @access.registers {
    invariant are_possible(possible, rule, model)

    if possible[register] is none { possible[register] = Set.of(rows.map(row => row[column])) }
  }
}

fn Probe.rows(
  self,
  possible: Possible,
  settled: [Size],
  tables: [RowSet],
  edit indexes: Indexes,
) -> List<List<u32>> {
  proved require indexes.are_of(tables, settled), @access.table < tables.size
  claim indexes.are_of(tables, settled)
  claim every row in tables[@access.table].rows[..settled[@access.table]] {
    result.has(row) or @passes_over(row, possible)
  }

  table = @access.table
  column = @column else return List.filled_by(settled[table], at => copy tables[table].row(at))
  values = possible[@access.registers[column]] else panic("a probe's column has values")
  position = indexes.prepare(table, [column], tables, settled)
  indexes.all.value_at(position).rows_having(values, proof_only(column), tables[table])
}
