// Why following a plan adds all that its rule concludes, and nothing else. None of this runs.
part of joins

// What a join is for. `settled` has the rows that it has to combine.
spec data Task { rule: CompiledRule, stages: List<Stage>, settled: Model }

// The step's index has the settled rows of its table, and a step with no index is a plain test.
spec fn Step.can_look_up(self, position: Int?, indexes: Indexes, settled: Model) -> Bool {
  opaque
  at = position else return @is_test()
  not @is_test()
    and 0 <= at < indexes.all.size
    and @access.table < settled.tables.size
    and every key: List<u32> {
      is_flattened(
        indexes.all.value_at(at).cells_for(key),
        rows_with(key, @key_columns, settled.tables[@access.table]),
        @access.registers.size,
      )
    }
}

spec fn Join.is_ready(self, tables: [RowSet]) -> Bool {
  @head == @task.rule.head
    and is_runnable(@task.rule, tables)
    and @task.settled.is_within(contents(tables))
    and are_steps_for(@steps, @task.stages, @task.rule)
    and @task.stages[@steps.size].waiting.size == 0
    and @positions.size == @steps.size
    and every at, step in @steps { step.can_look_up(@positions[at], @indexes, @task.settled) }
}

// What each part of a join needs: the cursor meets the steps before `depth`.
spec fn Join.can_continue(self, depth: Int, cursor: Cursor, tables: [RowSet]) -> Bool {
  @is_ready(tables)
    and 0 <= depth <= @steps.size
    and @task.stages[depth].is_reached(@task.rule, cursor.registers, contents(tables))
    and cursor.visits.are_finished(self, contents(tables))
}

// What each part does: it adds all that the rule concludes from the registers `start`, and nothing
// that doesn't follow.
spec fn Join.has_continued(
  self,
  depth: Int,
  start: [u32],
  cursor: Cursor,
  before: [RowSet],
  after: [RowSet],
) -> Bool {
  stage = @task.stages.get(depth) else return false
  cursor.visits.are_finished(self, contents(after))
    and stage.keeps(start, cursor.registers)
    and adds_consequences(@task.rule, before, after)
    and stage.is_finished(@task, start, contents(after))
}

// The registers meet each condition that's no longer waiting.
spec fn Stage.is_reached(self, rule: CompiledRule, registers: [u32], tables: Model) -> Bool {
  opaque
  fits(rule, registers)
    and (every register in rule.variable_count..registers.size { @has_set(register) })
    and every access in rule.body {
      @waiting.has(access)
        or tables.meets(access, registers) and access.registers.all(register => @has_set(register))
    }
}

// The registers that were set at this stage haven't changed.
spec fn Stage.keeps(self, before: [u32], after: [u32]) -> Bool {
  after.size == before.size and every at in 0..before.size {
    if @has_set(at) { after[at] == before[at] }
  }
}

// The values meet the waiting conditions, and agree with the registers wherever that matters.
spec fn Stage.is_solved_by(self, task: Task, registers: [u32], values: [u32]) -> Bool {
  opaque
  values.size == registers.size
    and (every access in @waiting { task.settled.meets(access, values) })
    and every register: Size {
      if register < values.size and @has_set(register) and @reads(task.rule, register) {
        values[register] == registers[register]
      }
    }
}

// Every way to go on from these registers has had its conclusion added.
spec fn Stage.is_finished(self, task: Task, registers: [u32], tables: Model) -> Bool {
  every valuation: Valuation {
    if @is_solved_by(task, registers, valuation.values) {
      tables.meets(task.rule.head, valuation.values)
    }
  }
}

// The same, for the ways in which one of `rows` meets the condition.
spec fn Stage.has_tried(
  self,
  task: Task,
  condition: Access,
  rows: [[u32]],
  registers: [u32],
  tables: Model,
) -> Bool {
  every valuation: Valuation {
    if @is_solved_by(task, registers, valuation.values)
        and rows.has(project(condition, valuation.values)) {
      tables.meets(task.rule.head, valuation.values)
    }
  }
}

// Each way to go on either has one of `rows` for the condition, or has had its conclusion added.
spec fn Stage.needs_only(
  self,
  task: Task,
  condition: Access,
  rows: [[u32]],
  registers: [u32],
  tables: Model,
) -> Bool {
  every valuation: Valuation {
    if @is_solved_by(task, registers, valuation.values) {
      rows.has(project(condition, valuation.values))
        or tables.meets(task.rule.head, valuation.values)
    }
  }
}

// What `Step.matches` does: it only changes the registers that the step sets, and the row matches
// unless no values that agree with the others give it.
spec fn Step.has_compared(self, row: [u32], before: [u32], after: [u32], is_match: Bool) -> Bool {
  after.size == before.size
    and (every at in 0..before.size { @sets(at) or after[at] == before[at] })
    and if is_match {
      project(@access, after) == row
    } else {
      every valuation: Valuation { not @gives(row, before, valuation.values) }
    }
}

spec fn Step.gives(self, row: [u32], registers: [u32], values: [u32]) -> Bool {
  project(@access, values) == row and every register in @access.registers {
    @sets(register) or values.get(register) == registers.get(register)
  }
}

proof fn head_is_added(
  stage: Stage,
  task: Task,
  registers: [u32],
  before: [RowSet],
  after: [RowSet],
) {
  require is_runnable(task.rule, before), stage.waiting.size == 0
  require stage.is_reached(task.rule, registers, contents(before))
  require gains(before, after, task.rule.head.table, project(task.rule.head, registers))
  claim adds_consequences(task.rule, before, after)
  claim stage.is_finished(task, registers, contents(after))

  conclusion_is_added(task.rule, registers, before, after)
  prove every valuation: Valuation {
    if stage.is_solved_by(task, registers, valuation.values) {
      project(task.rule.head, valuation.values) == project(task.rule.head, registers)
    }
  }
}

proof fn next_stage_is_reached(
  step: Step,
  stage: Stage,
  next: Stage,
  rule: CompiledRule,
  start: [u32],
  registers: [u32],
  first: [RowSet],
  tables: [RowSet],
) {
  require step.leads(rule, stage, next), stage.is_reached(rule, start, contents(first))
  require stage.keeps(start, registers), grows(first, tables)
  require contents(tables).meets(step.access, registers)
  claim next.is_reached(rule, registers, contents(tables))

  prove every access in rule.body {
    if not stage.waiting.has(access) { project(access, registers) == project(access, start) }
  }
}

// A row that doesn't match can't be part of any solution.
proof fn mismatch_is_tried(
  step: Step,
  stage: Stage,
  next: Stage,
  task: Task,
  row: [u32],
  start: [u32],
  before: [u32],
  after: [u32],
  tables: Model,
) {
  require step.leads(task.rule, stage, next), stage.keeps(start, before)
  require step.has_compared(row, before, after, false)
  claim stage.has_tried(task, step.access, [row], start, tables)
}

// A solution at this stage is one at the next, if it has the row that matched. If the step needs
// only one match, it needn't have even that.
proof fn match_is_tried(
  step: Step,
  stage: Stage,
  next: Stage,
  task: Task,
  start: [u32],
  registers: [u32],
  tables: Model,
) {
  require step.leads(task.rule, stage, next), stage.keeps(start, registers)
  require next.is_finished(task, registers, tables)
  claim stage.has_tried(task, step.access, [project(step.access, registers)], start, tables)
  claim if step.needs_one_match { stage.is_finished(task, start, tables) }
}

// Any solution's row is settled, and has the key that the registers give.
proof fn group_is_enough(
  step: Step,
  stage: Stage,
  next: Stage,
  task: Task,
  registers: [u32],
  tables: Model,
) {
  require step.leads(task.rule, stage, next)
  claim stage.needs_only(task, step.access, step.group(task, registers), registers, tables)

  prove every valuation: Valuation {
    if stage.is_solved_by(task, registers, valuation.values) {
      step.group(task, registers).has(project(step.access, valuation.values))
    }
  } by {
    prove key_of(project(step.access, valuation.values), step.key_columns)
      == key_of(project(step.access, registers), step.key_columns)
  }
}

// The settled rows that have the key that the registers give.
spec fn Step.group(self, task: Task, registers: [u32]) -> [[u32]] {
  key = key_of(project(@access, registers), @key_columns)
  rows_with(key, @key_columns, task.settled.tables.get(@access.table) else [])
}

// The cells are those rows, end to end.
spec fn Step.has_group(self, cells: [u32], task: Task, registers: [u32]) -> Bool {
  @access.registers.size > 0
    and is_flattened(cells, @group(task, registers), @access.registers.size)
}

// A plain test has only one row to try.
proof fn test_is_enough(
  step: Step,
  stage: Stage,
  next: Stage,
  task: Task,
  registers: [u32],
  tables: Model,
) {
  require step.leads(task.rule, stage, next), step.key_columns.size == step.access.registers.size
  claim key_of(project(step.access, registers), step.key_columns) == project(step.access, registers)
  claim if not task.settled.meets(step.access, registers)
      or stage.has_tried(task, step.access, [project(step.access, registers)], registers, tables) {
    stage.is_finished(task, registers, tables)
  }
}

// One loop over rows for a step. It began with the registers `start` and the tables `first`.
spec data Search {
  task: Task,
  step: Step,
  stage: Stage,
  next: Stage,
  rows: List<List<u32>>,
  start: List<u32>,
  first: List<RowSet>,
}

spec fn Task.first_search(self, trigger: Step, rows: [[u32]], tables: [RowSet]) -> Search {
  stage = first_stage(@rule)
  Search {
    task: self,
    step: trigger,
    stage,
    next: @stages.get(0) else stage,
    rows,
    start: @rule.registers,
    first: tables,
  }
}

spec fn Task.search(
  self,
  step: Step,
  depth: Int,
  rows: [[u32]],
  registers: [u32],
  tables: [RowSet],
) -> Search {
  stage = @stages.get(depth) else first_stage(@rule)
  next = @stages.get(depth + 1) else stage
  Search { task: self, step, stage, next, rows, start: registers, first: tables }
}

spec fn Search.is_open(self) -> Bool {
  opaque
  @step.leads(@task.rule, @stage, @next)
    and @stage.is_reached(@task.rule, @start, contents(@first))
    and every row in @rows { contents(@first).has(@step.access.table, row) }
}

// All that the search has added follows, and its first `done` rows need no more work.
spec fn Search.is_at(self, done: Int, registers: [u32], tables: [RowSet]) -> Bool {
  opaque
  0 <= done <= @rows.size
    and @stage.keeps(@start, registers)
    and adds_consequences(@task.rule, @first, tables)
    and @stage.has_tried(@task, @step.access, @rows[..done], @start, contents(tables))
}

proof fn join_is_ready(join: Join, tables: [RowSet], settled: [Size]) {
  require join.head == join.task.rule.head, is_runnable(join.task.rule, tables)
  require join.task.settled == first_rows(tables, settled), join.indexes.are_of(tables, settled)
  require are_steps_for(join.steps, join.task.stages, join.task.rule)
  require join.task.stages[join.steps.size].waiting.size == 0,
    join.positions.size == join.steps.size
  require every at, step in join.steps {
    join.indexes.is_ready_for(step, join.positions[at], settled)
  }

  claim join.is_ready(tables)

  prove every at, step in join.steps {
    step.can_look_up(join.positions[at], join.indexes, join.task.settled)
  } by {
    prove step.leads(join.task.rule, join.task.stages[at], join.task.stages[at + 1])
  }
}

proof fn still_ready(join: Join, before: [RowSet], after: [RowSet]) {
  require join.is_ready(before), grows(before, after)
  claim join.is_ready(after)
}

proof fn first_search_opens(task: Task, trigger: Step, rows: [[u32]], tables: [RowSet]) {
  require task.stages.size > 0, trigger.leads(task.rule, first_stage(task.rule), task.stages[0])
  require task.settled.is_within(contents(tables))
  require every row in rows { task.settled.has(trigger.access.table, row) }
  claim task.first_search(trigger, rows, tables).is_open()
  claim task.first_search(trigger, rows, tables).is_at(0, task.rule.registers, tables)
}

proof fn search_opens(
  join: Join,
  depth: Int,
  rows: [[u32]],
  registers: [u32],
  first: [RowSet],
  tables: [RowSet],
) {
  require join.is_ready(first), 0 <= depth < join.steps.size
  require join.task.stages[depth].is_reached(join.task.rule, registers, contents(first))
  require adds_consequences(join.task.rule, first, tables)
  require every row in rows { join.steps[depth].group(join.task, registers).has(row) }
  claim join.task.search(join.steps[depth], depth, rows, registers, first).is_open()
  claim join.task.search(join.steps[depth], depth, rows, registers, first)
    .is_at(0, registers, tables)
}

proof fn row_is_compared(
  search: Search,
  done: Int,
  before: [u32],
  after: [u32],
  is_match: Bool,
  tables: [RowSet],
) {
  require search.is_open(), search.is_at(done, before, tables), 0 <= done < search.rows.size
  require search.step.has_compared(search.rows[done], before, after, is_match)
  claim grows(search.first, tables),
    search.is_at(if is_match { done } else { done + 1 }, after, tables)
  claim if is_match {
    search.next.is_reached(search.task.rule, after, contents(tables))
  }

  (step, stage, next, start) = (search.step, search.stage, search.next, search.start)
  prove stage.keeps(start, after)
  if is_match {
    next_stage_is_reached(step, stage, next, search.task.rule, start, after, search.first, tables)
  } else {
    mismatch_is_tried(
      step,
      stage,
      next,
      search.task,
      search.rows[done],
      start,
      before,
      after,
      contents(tables),
    )
  }
}

proof fn match_is_followed(
  search: Search,
  done: Int,
  matched: [u32],
  after: [u32],
  earlier: [RowSet],
  tables: [RowSet],
) {
  require search.is_open(), search.is_at(done, matched, earlier), 0 <= done < search.rows.size
  require project(search.step.access, matched) == search.rows[done],
    search.next.keeps(matched, after)
  require adds_consequences(search.task.rule, earlier, tables)
  require search.next.is_finished(search.task, matched, contents(tables))
  claim search.is_at(done + 1, after, tables)
  claim if search.step.needs_one_match { search.is_at(search.rows.size, after, tables) }

  match_is_tried(
    search.step,
    search.stage,
    search.next,
    search.task,
    search.start,
    matched,
    contents(tables),
  )
}

proof fn search_ends(
  task: Task,
  step: Step,
  depth: Int,
  rows: [[u32]],
  start: [u32],
  registers: [u32],
  first: [RowSet],
  tables: [RowSet],
) {
  require 0 <= depth < task.stages.size - 1,
    step.leads(task.rule, task.stages[depth], task.stages[depth + 1])
  require task.search(step, depth, rows, start, first).is_at(rows.size, registers, tables)
  require task.stages[depth].needs_only(task, step.access, rows, start, contents(first))
  claim task.stages[depth].keeps(start, registers), adds_consequences(task.rule, first, tables)
  claim task.stages[depth].is_finished(task, start, contents(tables))

  prove contents(first).is_within(contents(tables))
}

proof fn first_search_ends(
  task: Task,
  trigger: Step,
  rows: [[u32]],
  registers: [u32],
  first: [RowSet],
  tables: [RowSet],
) {
  require task.first_search(trigger, rows, first).is_at(rows.size, registers, tables)
  claim adds_consequences(task.rule, first, tables)
  claim is_applied_on(task.rule, trigger.access, rows, task.settled, contents(tables))
}

proof fn group_has_rows(
  step: Step,
  index: Int,
  indexes: Indexes,
  task: Task,
  registers: [u32],
  key: List<u32>,
) {
  require step.can_look_up(index, indexes, task.settled)
  require key == key_of(project(step.access, registers), step.key_columns)
  claim 0 <= index < indexes.all.size, not step.is_test()
  claim is_flattened(
    indexes.all.value_at(index).cells_for(key),
    step.group(task, registers),
    step.access.registers.size,
  )
  claim if step.access.registers.size > 0 and not indexes.all.value_at(index).groups.has(key) {
    step.group(task, registers).size == 0
  }
}
