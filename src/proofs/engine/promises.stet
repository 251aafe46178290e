// The words in which the engine makes its claims about tables of numbers. None of this runs.
import ../../joins { Access, CompiledRule }
import ../../rows { RowSet }

// No row has been lost or moved.
pub spec fn grows(before: [RowSet], after: [RowSet]) -> Bool {
  before.size == after.size and every at in 0..before.size {
    before[at].width == after[at].width and before[at].rows.is_prefix_of(after[at].rows)
  }
}

// Each count is of some of its table's first rows.
pub spec fn are_counts_of(counts: [Size], tables: [RowSet]) -> Bool {
  counts.size == tables.size and every at in 0..tables.size { counts[at] <= tables[at].size }
}

// A value for each of a rule's registers.
pub spec data Valuation { values: List<u32> }

// Some rows for each table.
pub spec data Model { tables: List<List<List<u32>>> }

pub spec fn contents(tables: [RowSet]) -> Model {
  Model { tables: tables.map(table => table.rows) }
}

pub spec fn first_rows(tables: [RowSet], counts: [Size]) -> Model {
  Model {
    tables: range_list(0, tables.size)
      .map(at => tables[at].rows.first_items(counts.get(at) else 0)),
  }
}

pub spec fn project(access: Access, values: [u32]) -> [u32] {
  access.registers.map(register => values.get(register) else 0)
}

pub spec fn Model.has(self, table: Int, row: [u32]) -> Bool {
  0 <= table < @tables.size and @tables[table].has(row)
}

pub spec fn Model.meets(self, access: Access, values: [u32]) -> Bool {
  @has(access.table, project(access, values))
}

pub spec fn Model.is_within(self, other: Model) -> Bool {
  every table, rows in @tables {
    every row in rows { other.has(table, row) }
  }
}

// The registers that hold constants have the rule's.
pub spec fn fits(rule: CompiledRule, values: [u32]) -> Bool {
  values.size == rule.registers.size
    and every at in rule.variable_count..values.size { values[at] == rule.registers[at] }
}

pub spec fn Model.meets_body(self, rule: CompiledRule, values: [u32]) -> Bool {
  fits(rule, values) and every access in rule.body { @meets(access, values) }
}

// Wherever the rule's conditions are met in `source`, its conclusion is in `target`.
pub spec fn is_applied(rule: CompiledRule, source: Model, target: Model) -> Bool {
  every valuation: Valuation {
    if source.meets_body(rule, valuation.values) { target.meets(rule.head, valuation.values) }
  }
}

// The tables have only gained rows that the rule forces: any model that has the old rows, and obeys
// the rule, has the new ones too.
pub spec fn adds_consequences(rule: CompiledRule, before: [RowSet], after: [RowSet]) -> Bool {
  grows(before, after)
    and (every at in 0..before.size { at == rule.head.table or after[at].size == before[at].size })
    and every model: Model {
      if is_applied(rule, model, model) and contents(before).is_within(model) {
        contents(after).is_within(model)
      }
    }
}

pub spec fn is_in_range(access: Access, rule: CompiledRule, tables: [RowSet]) -> Bool {
  access.table < tables.size
    and tables[access.table].width == access.registers.size
    and every register in access.registers { register < rule.registers.size }
}

// The rule fits the tables, and a condition gives a value to each variable in its head.
pub spec fn is_runnable(rule: CompiledRule, tables: [RowSet]) -> Bool {
  is_in_range(rule.head, rule, tables)
    and (every access in rule.body { is_in_range(access, rule, tables) })
    and every register in rule.head.registers {
      register >= rule.variable_count or any access in rule.body { access.registers.has(register) }
    }
}

// Returns the table's rows from `first` on.
pub spec fn Model.rows_from(self, table: Int, first: Int) -> [[u32]] {
  rows = @tables.get(table) else []
  if 0 <= first <= rows.size { rows[first..] } else { [] }
}

// The same as `is_applied`, but only where one of the rows meets the condition.
pub spec fn is_applied_on(
  rule: CompiledRule,
  condition: Access,
  rows: [[u32]],
  source: Model,
  target: Model,
) -> Bool {
  every valuation: Valuation {
    if source.meets_body(rule, valuation.values)
        and rows.has(project(condition, valuation.values)) {
      target.meets(rule.head, valuation.values)
    }
  }
}

// The same, for the rows of the condition's table from `first` on.
pub spec fn is_applied_to(
  rule: CompiledRule,
  condition: Access,
  first: Int,
  source: Model,
  target: Model,
) -> Bool {
  is_applied_on(rule, condition, source.rows_from(condition.table, first), source, target)
}

// The row has been added to that table, unless it was there.
pub spec fn gains(before: [RowSet], after: [RowSet], table: Int, row: [u32]) -> Bool {
  before.size == after.size and 0 <= table < before.size and every at in 0..before.size {
    after[at].width == before[at].width
      and after[at].rows
        == if at == table and not before[at].rows.has(row) {
          before[at].rows + [row]
        } else {
          before[at].rows
        }
  }
}

pub proof fn conclusion_is_added(
  rule: CompiledRule,
  values: [u32],
  before: [RowSet],
  after: [RowSet],
) {
  require contents(before).meets_body(rule, values)
  require gains(before, after, rule.head.table, project(rule.head, values))
  claim adds_consequences(rule, before, after), contents(after).meets(rule.head, values)

  prove every model: Model {
    if is_applied(rule, model, model) and contents(before).is_within(model) {
      model.meets(rule.head, values)
    }
  }
}
