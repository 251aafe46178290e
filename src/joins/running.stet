// Follows a plan, one step at a time, and adds what the rule concludes.
part of joins

// A lookup that matches this many rows is worth sifting for those that conclude something new.
const large_group = 16

// What stays the same throughout one application of a rule.
type Join {
  head: read Access,
  steps: [Step],
  indexes: read Indexes,
  positions: [Int?],
  // How much the head's table may use to recognize its rows, which is less than the rule reads.
  spare_bytes: Int,
  task: ProofOnly<Task>,
}

// Adds all that the rule concludes when its trigger matches a selected row, and its other
// conditions match settled rows. `settled` says how many of those each table has.
fn Plan.apply(
  self,
  rule: CompiledRule,
  selection: Selection,
  settled: [Size],
  edit tables: List<RowSet>,
  edit indexes: Indexes,
) {
  proved require any trigger in 0..rule.body.size { @is_for(rule, trigger) }
  proved require is_runnable(rule, tables), indexes.are_of(tables, settled)
  proved require selection.fits(settled.get(@condition().table) else 0)
  claim terminates
  claim indexes.are_of(tables, settled)
  claim adds_consequences(rule, old tables, tables)
  claim is_applied_on(
    rule,
    @condition(),
    selection.among(first_rows(old tables, settled).rows_from(@condition().table, 0)),
    first_rows(old tables, settled),
    contents(tables),
  )

  spec task = Task { rule, stages: @stages, settled: first_rows(tables, settled) }
  positions = indexes.prepare_for(@steps, tables, settled)
  spare_bytes = 4 * rule.body.sum(access => settled[access.table])
  join = Join {
    head: rule.head,
    steps: @steps,
    indexes,
    positions,
    spare_bytes,
    task: proof_only(task),
  }

  proof join_is_ready(join, tables, settled)

  var registers = copy rule.registers, scratch = List<u32>(), visits = Visits {}
  source = @trigger.access.table
  spec rows = selection.among(task.settled.rows_from(source, 0))
  spec search = task.first_search(@trigger, rows, tables)
  proof first_search_opens(task, @trigger, rows, tables)
  for at in 0..selection.size() {
    invariant search.is_at(at, registers, tables), visits.are_finished(join, contents(tables))

    position = selection.position(at)
    spec before = registers
    spec earlier = tables
    row = tables[source].row(position)

    // These keep the next proof short.
    prove row == search.rows[at], @trigger.assigns_once(), row.size == @trigger.assigns.size
    is_match = @trigger.matches(row, edit registers)
    proof row_is_compared(search, at, before, registers, is_match, tables)
    if not is_match { continue }

    spec matched = registers
    proof still_ready(join, old tables, tables)
    join.continue_from(0, edit registers, edit scratch, edit visits, edit tables)
    proof match_is_followed(search, at, matched, registers, earlier, tables)
    if @trigger.needs_one_match { break }
  }

  proof first_search_ends(task, @trigger, rows, registers, old tables, tables)
  proof indexes_still_fit(indexes, old tables, tables, settled, settled)
}

// Returns the position of each step's index, or none for a plain test, which needs none.
fn Indexes.prepare_for(edit self, steps: [Step], tables: [RowSet], settled: [Size]) -> List<Int?> {
  proved require @are_of(tables, settled)
  claim @are_of(tables, settled), result.size == steps.size
  claim every at, step in steps { @is_ready_for(step, result[at], settled) }

  var positions = List<Int?>()
  for step in steps {
    positions.push(
      if step.is_test() {
        none
      } else {
        @prepare(step.access.table, step.key_columns, tables, settled)
      }
    )
  }

  positions
}

fn Join.continue_from(
  self,
  depth: Size,
  edit registers: List<u32>,
  edit scratch: List<u32>,
  edit visits: Visits,
  edit tables: List<RowSet>,
) {
  proved require @is_ready(tables), depth <= @steps.size
  proved require @task.stages[depth].is_reached(@task.rule, registers, contents(tables))
  proved require visits.are_finished(self, contents(tables))
  decreases @steps.size - depth
  claim visits.are_finished(self, contents(tables))
  claim @task.stages[depth].keeps(old registers, registers)
  claim adds_consequences(@task.rule, old tables, tables)
  claim @task.stages[depth].is_finished(@task, old registers, contents(tables))

  spec stage = @task.stages[depth]
  scratch.clear()
  step = @steps.get(depth) else {
    for register in @head.registers { scratch.push(registers[register]) }
    prove scratch == project(@head, registers)
    tables[@head.table].add(scratch)
    proof head_is_added(stage, @task, registers, old tables, tables)
    proof visits_still_count(visits, self, old tables, tables)
    return
  }

  spec next = @task.stages[depth + 1]
  prove step.leads(@task.rule, stage, next), step.assigns_once()
  for at, column in step.key_columns {
    invariant scratch == key_of(project(step.access, registers), step.key_columns[..at])

    scratch.push(registers[step.access.registers[column]])
  }

  index = @positions[depth] else {
    proof test_is_enough(step, stage, next, @task, registers, contents(tables))
    if tables[step.access.table].has(scratch) {
      proof next_stage_is_reached(
        step, stage, next, @task.rule, registers, registers, tables, tables,
      )
      @continue_from(depth + 1, edit registers, edit scratch, edit visits, edit tables)
      proof match_is_tried(step, stage, next, @task, old registers, old registers, contents(tables))
      proof test_is_enough(step, stage, next, @task, old registers, contents(tables))
    }

    return
  }

  prove step.access.registers.size > 0
  proof group_has_rows(step, index, @indexes, @task, registers, scratch)
  proof group_is_enough(step, stage, next, @task, registers, contents(tables))
  group = @indexes.all.value_at(index).groups.get(scratch) else return
  if step.visit_key is some(key) and visits.has(depth, key, registers, edit scratch) { return }

  width = step.access.registers.size
  selection = @useful_rows(step, proof_only(depth), group, registers, edit tables)
  spec rows = selection.among(step.group(@task, registers))
  spec search = @task.search(step, depth, rows, registers, old tables)
  proof search_opens(self, depth, rows, registers, old tables, tables)
  proof visits_still_count(visits, self, old tables, tables)
  for at in 0..selection.size() {
    invariant search.is_at(at, registers, tables), visits.are_finished(self, contents(tables))

    position = selection.position(at)
    row = group[position * width..(position + 1) * width]
    spec before = registers
    spec earlier = tables
    prove row == search.rows[at]
    is_match = step.matches(row, edit registers)
    proof row_is_compared(search, at, before, registers, is_match, tables)
    if not is_match { continue }

    spec matched = registers
    proof still_ready(self, old tables, tables)
    @continue_from(depth + 1, edit registers, edit scratch, edit visits, edit tables)
    proof match_is_followed(search, at, matched, registers, earlier, tables)
    if step.needs_one_match { break }
  }

  proof search_ends(@task, step, depth, rows, old registers, registers, old tables, tables)
  if step.visit_key is some(key) {
    spec known = visits
    visits.add(depth, key, registers, @indexes.all.value_at(index), edit scratch)
    proof visit_is_added(known, visits, self, depth, old registers, registers, contents(tables))
  }
}

// Selects from the step's group, whose rows are end to end. If that's large and the step completes
// the head, it leaves out the rows that would conclude nothing new.
fn Join.useful_rows(
  self,
  step: Step,
  depth: ProofOnly<Size>,
  group: [u32],
  registers: [u32],
  edit tables: List<RowSet>,
) -> Selection {
  spec rows = step.group(@task, registers)
  proved require depth < @steps.size, step == @steps[depth], @is_ready(tables)
  proved require step.access.registers.size > 0,
    is_flattened(group, rows, step.access.registers.size)
  proved require registers.size == @task.rule.registers.size
  claim adds_consequences(@task.rule, old tables, tables), result.fits(rows.size)
  claim @task.stages[depth].needs_only(
    @task,
    step.access,
    result.among(rows),
    registers,
    contents(old tables),
  )

  spec stage = @task.stages[depth]
  spec next = @task.stages[depth + 1]
  proof group_is_enough(step, stage, next, @task, registers, contents(tables))
  width = step.access.registers.size
  var selection = Selection { first: 0, end: group.size / width }
  if step.completes is some(completion) and selection.end >= large_group {
    row = @head.registers.map(register => registers[register])
    offers = Offers { cells: group, width, column: completion.column }
    selection.chosen =
      tables[@head.table].new_offers(row, completion.head_column, offers, @spare_bytes)
    prove contents(tables) == contents(old tables)
    prove every position in 0..rows.size {
      offers.value(position) == rows[position][completion.column]
    }

    proof others_are_concluded(step, stage, next, @task, registers, selection, contents(old tables))
  }

  selection
}

// Assigns the step's new variables from the row, and returns whether the rest of the row matches.
fn Step.matches(self, row: [u32], edit registers: List<u32>) -> Bool {
  claim if @assigns_once() and row.size == @assigns.size {
    @has_compared(row, old registers, registers, result)
  }

  for column, register in @access.registers {
    invariant if @assigns_once() {
      every at in 0..column {
        row.get(at) is not none and registers.get(@access.registers[at]) == row.get(at)
      }
    }

    if @assigns[column] {
      registers[register] = row[column]
    } else if registers[register] != row[column] {
      return false
    }
  }

  true
}
