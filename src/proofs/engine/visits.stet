// Why a join misses nothing by skipping where it has been, and what it has concluded. None of this
// runs.
part of joins

spec fn Visits.holds(self, depth: Int, row: [u32]) -> Bool {
  0 <= depth < @by_depth.size and @by_depth[depth].rows.has(row)
}

// Any registers that have a visit's values need no more work from its step on.
spec fn Visits.are_finished(self, join: Join, tables: Model) -> Bool {
  opaque
  every depth, step in join.steps {
    every registers: Valuation {
      if step.visit_key is some(key)
          and fits(join.task.rule, registers.values)
          and @holds(depth, key_of(registers.values, key))
          and join.task.stages.get(depth) is some(stage) {
        stage.is_finished(join.task, registers.values, tables)
      }
    }
  }
}

// The condition and the head have the same register in those columns.
spec fn Completion.joins(self, access: Access, head: Access) -> Bool {
  @column < access.registers.size
    and @head_column < head.registers.size
    and access.registers[@column] == head.registers[@head_column]
}

// A visit's key has each variable that matters, and a completion leaves none of the head's unset.
spec fn Step.has_right_shortcuts(self, rule: CompiledRule, before: Stage) -> Bool {
  opaque
  (if @visit_key is some(key) {
    every register in 0..rule.variable_count {
      if before.has_set(register) and before.reads(rule, register) { key.has(register) }
    }
  })
    and if @completes is some(completion) {
      completion.joins(@access, rule.head) and every at, register in rule.head.registers {
        at == completion.head_column or before.has_set(register)
      }
    }
}

proof fn visits_still_count(visits: Visits, join: Join, before: [RowSet], after: [RowSet]) {
  require visits.are_finished(join, contents(before)), grows(before, after)
  claim visits.are_finished(join, contents(after))

  prove contents(before).is_within(contents(after))
}

// Registers that agree on the key have the same ways to go on.
proof fn visit_is_added(
  before: Visits,
  after: Visits,
  join: Join,
  depth: Size,
  start: [u32],
  registers: [u32],
  tables: Model,
) {
  require depth < join.steps.size, depth < join.task.stages.size

  spec stage = join.task.stages[depth]
  spec key = join.steps[depth].visit_key else []

  require join.steps[depth].has_right_shortcuts(join.task.rule, stage)
  require fits(join.task.rule, start), stage.keeps(start, registers)
  require stage.is_finished(join.task, start, tables), before.are_finished(join, tables)
  require every at: Size {
    every row: Valuation {
      if after.holds(at, row.values) {
        before.holds(at, row.values) or at == depth and row.values == key_of(registers, key)
      }
    }
  }

  claim after.are_finished(join, tables)

  prove every other: Valuation {
    if join.steps[depth].visit_key is not none
        and fits(join.task.rule, other.values)
        and key_of(other.values, key) == key_of(registers, key) {
      stage.is_finished(join.task, other.values, tables)
    }
  }
}

// A solution's conclusion is the head as it stands, with one value from the solution's row.
proof fn others_are_concluded(
  step: Step,
  stage: Stage,
  next: Stage,
  task: Task,
  registers: [u32],
  selection: Selection,
  tables: Model,
) {
  spec rows = step.group(task, registers)
  spec completion = step.completes else Completion { column: 0, head_column: 0 }

  require step.leads(task.rule, stage, next), step.completes is not none, selection.fits(rows.size)
  require completion.joins(step.access, task.rule.head)
  require every register in task.rule.head.registers { register < registers.size }
  require every position, row in rows {
    selection.has(position)
      or tables.has(
        task.rule.head.table,
        project(task.rule.head, registers)
          .with_item_at(completion.head_column, row.get(completion.column) else 0),
      )
  }

  claim stage.needs_only(task, step.access, selection.among(rows), registers, tables)

  group_is_enough(step, stage, next, task, registers, Model { tables: [] })
  prove every valuation: Valuation {
    if stage.is_solved_by(task, registers, valuation.values) {
      project(task.rule.head, valuation.values) == project(task.rule.head, registers).with_item_at(
        completion.head_column,
        project(step.access, valuation.values)[completion.column],
      )
    }
  }
}
