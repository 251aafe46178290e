// Measures a rule's conditions on some of the values that they're about to be looked up by. An
// average over a table would mislead, since one tag or one source may be in most of its rows.
part of joins

const max_trials = 256

// The registers for some of the ways in which the steps so far are met.
type Trials { items: List<List<u32>> = [], rng: random.Rng = random.new(0) }

// Draws from the trigger's selected rows.
fn Trials.of(trigger: Step, rule: CompiledRule, rows: RowSet, selection: Selection) -> Trials {
  var trials = Trials {}, registers = copy rule.registers, at = 0
  while at < selection.size() {
    row = rows.row(selection.position(at))
    at += trials.add_if_match(trigger, row, selection.size(), edit registers)
  }

  trials
}

// Replaces the trials with a draw from all the ways in which they go on to meet the step.
fn Trials.advance(edit self, step: Step, index: Index) {
  width = step.access.registers.size
  total = @match_count(step.access, step.key_columns, index)
  var key = List<u32>(), position = 0
  for earlier in replace(edit @items, []) {
    var registers = copy earlier
    cells = index.cells_matching(step.access, step.key_columns, registers, edit key)
    while position < cells.size / width {
      row = cells[position * width..(position + 1) * width]
      position += @add_if_match(step, row, total, edit registers)
    }

    position -= cells.size / width
  }
}

// Returns how many rows to move on by, so that about `max_trials` of `total` are drawn. The gaps
// vary, or they might fall in step with a pattern in the rows.
fn Trials.add_if_match(
  edit self,
  step: Step,
  row: [u32],
  total: Int,
  edit registers: List<u32>,
) -> Int {
  claim result >= 1

  if not step.matches(row, edit registers) { return 1 }
  @items.push(registers)
  1 + @rng.below(2 * (total / max_trials) + 1)
}

// Returns how many rows a lookup of the condition would go through.
fn Trials.matches_per_lookup(
  self,
  access: Access,
  is_set: [Bool],
  tables: [RowSet],
  settled: [Size],
  edit indexes: Indexes,
) -> F64 {
  require settled[access.table] > 0
  claim if (old indexes).are_of(tables, settled) { indexes.are_of(tables, settled) }

  size = settled[access.table]
  columns = key_columns(access, is_set)
  if columns.is_empty() { return F64(size) }
  position = indexes.prepare(access.table, columns, tables, settled)
  @matches_in(access, columns, indexes.all.value_at(position))
}

fn Trials.matches_in(self, access: Access, columns: [Size], index: Index) -> F64 {
  // If no trial has got this far, few lookups will, and the table's average will do for them.
  if @items.is_empty() { return F64(index.size) / F64(index.groups.size) }
  F64(@match_count(access, columns, index)) / F64(@items.size)
}

// Returns how often a plain test passes. That's never 0, since the trials may have missed a few.
fn Trials.share_meeting(self, test: Access, rows: RowSet) -> F64 {
  passed = @items.count(registers => rows.has(test.registers.map(register => registers[register])))
  F64(passed + 1) / F64(@items.size + 1)
}

fn Trials.match_count(self, access: Access, columns: [Size], index: Index) -> Int {
  var key = List<u32>(), cell_count = 0
  for registers in @items {
    cell_count += index.cells_matching(access, columns, registers, edit key).size
  }

  cell_count / access.registers.size
}
