// Why the rows that a rule isn't given couldn't have met its conditions. None of this runs.
part of joins

// The selection is from a list of that many rows.
spec fn Selection.fits(self, count: Int) -> Bool {
  @first <= @end <= count and every position in (@chosen else []) { position < @end }
}

spec fn Selection.has(self, position: Int) -> Bool {
  positions = @chosen else return @first <= position < @end
  any each in positions { each == position }
}

spec fn Selection.among(self, rows: [[u32]]) -> [[u32]] {
  if @chosen is some(positions) { return positions.map(position => rows.get(position) else []) }
  if @first <= @end <= rows.size { rows[@first..@end] } else { [] }
}

// Each row from `first` on is in the group for its value in that column.
spec fn are_groups_of(
  groups: Map<u32, List<u32>>,
  rows: [[u32]],
  first: Int,
  column: Size,
) -> Bool {
  (every _, positions in groups {
    every position in positions { position < rows.size }
  })
    and every position, row in rows {
      if position >= first {
        groups.get(row.get(column) else 0) is some(positions)
          and any each in positions { each == position }
      }
    }
}

// The batch ends with the last of its table's settled rows.
pub spec fn Batch.is_of(self, settled: Model) -> Bool {
  @table < settled.tables.size and @rows == settled.tables[@table]
}

// Wherever the rule's conditions are met, each register has one of its possible values.
spec fn are_possible(possible: [Set<u32>?], rule: CompiledRule, settled: Model) -> Bool {
  possible.size == rule.registers.size and every valuation: Valuation {
    if settled.meets_body(rule, valuation.values) {
      every register in 0..possible.size {
        if possible[register] is some(values) { values.has(valuation.values[register]) }
      }
    }
  }
}

// The selection has each row of the batch with which the rule's conditions can be met.
spec fn Batch.is_served_by(
  self,
  selection: Selection,
  rule: CompiledRule,
  trigger: Access,
  settled: Model,
) -> Bool {
  selection.fits(@end) and selection.end == @end and every valuation: Valuation {
    if settled.meets_body(rule, valuation.values) {
      every position, row in @rows {
        if position >= @first and row == project(trigger, valuation.values) {
          selection.has(position)
        }
      }
    }
  }
}

proof fn batch_is_applied(
  batch: Batch,
  selection: Selection,
  rule: CompiledRule,
  trigger: Access,
  settled: Model,
  tables: Model,
) {
  require batch.is_of(settled), batch.table == trigger.table, rule.body.has(trigger)
  require batch.is_served_by(selection, rule, trigger, settled)
  require is_applied_on(rule, trigger, selection.among(batch.rows), settled, tables)
  claim is_applied_to(rule, trigger, batch.first, settled, tables)
  claim if batch.first == 0 { is_applied(rule, settled, tables) }
}

// The row doesn't have a possible value in the probe's column.
spec fn Probe.passes_over(self, row: [u32], possible: [Set<u32>?]) -> Bool {
  column = @column else return false
  register = @access.registers.get(column) else return false
  possible.get(register) is some(some(values)) and not values.has(row.get(column) else 0)
}
