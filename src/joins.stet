// Applies one rule to the rows that are new in one of its conditions. The top of engine.stet says
// how the parts in joins/ fit together.
import random
import ./proofs/engine/promises {
  Model, Valuation, adds_consequences, are_counts_of, conclusion_is_added, contents, first_rows,
  fits, gains, grows, is_applied, is_applied_on, is_applied_to, is_runnable, project,
}
import ./rows { Offers, RowSet, is_flattened }

part joins/batches, joins/indexes, joins/plans, joins/routes, joins/running, joins/selections
part joins/trials, joins/visits
part proofs/engine/batches, proofs/engine/indexes, proofs/engine/plans, proofs/engine/running
part proofs/engine/visits

// An atom whose relation is a position in a list of tables, and whose terms are registers.
pub data Access { table: Size, registers: List<Size> }

// The first `variable_count` registers are the variables. The rest hold the rule's constants.
pub data CompiledRule {
  head: Access,
  body: List<Access>,
  registers: List<u32>,
  variable_count: Size,
}

// Adds all that the rule concludes when the trigger matches a row of the batch, and its other
// conditions match settled rows. Returns whether it did so for the trigger's old rows too.
pub fn CompiledRule.apply(
  self,
  trigger: Size,
  edit batch: Batch,
  settled: [Size],
  edit tables: List<RowSet>,
  edit indexes: Indexes,
) -> Bool {
  proved require is_runnable(self, tables), indexes.are_of(tables, settled), trigger < @body.size
  proved require batch.table == @body[trigger].table, batch.is_of(first_rows(tables, settled))
  claim batch.table == old batch.table, batch.first == old batch.first, batch.rows == old batch.rows
  claim indexes.are_of(tables, settled), adds_consequences(self, old tables, tables)
  claim is_applied_to(
    self,
    @body[trigger],
    batch.first,
    first_rows(old tables, settled),
    contents(tables),
  )
  claim if result {
    is_applied(self, first_rows(old tables, settled), contents(tables))
  }

  if @body.any(access => settled[access.table] == 0) { return true }
  selection = batch.select(self, @body[trigger], settled, tables, edit indexes)
  spec model = first_rows(tables, settled)
  if not @may_match(@body[trigger], tables[batch.table], selection) {
    prove selection.among(tables[batch.table].rows) == selection.among(batch.rows)
    proof batch_is_applied(batch, selection, self, @body[trigger], model, contents(tables))
    return false
  }

  // The best order depends on the new rows, so each round has a plan of its own.
  plan = Plan.new(self, trigger, selection, :fewest_matches, settled, tables, edit indexes)
  if @cheaper_walk(plan, selection, settled, tables, edit indexes) is some(walk) {
    walk.apply(self, all_rows(walk.trigger.access, settled), settled, edit tables, edit indexes)
    return true
  }

  plan.apply(self, selection, settled, edit tables, edit indexes)
  proof batch_is_applied(batch, selection, self, @body[trigger], model, contents(tables))
  batch.first == 0
}

// Returns whether one of the selected rows has the condition's constants.
fn CompiledRule.may_match(self, condition: Access, rows: RowSet, selection: Selection) -> Bool {
  claim if not result and selection.fits(rows.size) {
    every valuation: Valuation {
      if fits(self, valuation.values) {
        not selection.among(rows.rows).has(project(condition, valuation.values))
      }
    }
  }

  for at in 0..selection.size() {
    if @has_constants(condition, rows.row(selection.position(at))) { return true }
  }

  false
}

fn CompiledRule.has_constants(self, condition: Access, row: [u32]) -> Bool {
  for column, register in condition.registers {
    if register >= @variable_count and row[column] != @registers[register] { return false }
  }

  true
}
