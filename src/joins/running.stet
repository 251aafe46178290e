// Follows a plan, one step at a time, and adds what the rule concludes.
part of joins

// A lookup that matches this many rows is worth sifting for those that conclude something new.
const large_group = 16

// What stays the same throughout one application of a rule.
type Join {
  head: read Access,
  steps: [Step],
  indexes: read Indexes,
  positions: [Int?],
  // How much the head's table may use to recognize its rows, which is less than the rule reads.
  spare_bytes: Int,
  task: ProofOnly<Task>,
}

// What changes as a join goes through its matches. `scratch` saves making a list for each lookup.
type Cursor { registers: List<u32>, visits: Visits = Visits {}, scratch: List<u32> = [] }

// Adds all that the rule concludes when its trigger matches a selected row, and its other
// conditions match settled rows. `settled` says how many of those each table has.
fn Plan.apply(
  self,
  rule: CompiledRule,
  selection: Selection,
  settled: [Size],
  edit tables: List<RowSet>,
  edit indexes: Indexes,
) {
  proved require any trigger in 0..rule.body.size { @is_for(rule, trigger) }
  proved require is_runnable(rule, tables), indexes.are_of(tables, settled)
  proved require selection.fits(settled.get(@condition().table) else 0)
  claim terminates
  claim indexes.are_of(tables, settled)
  claim adds_consequences(rule, old tables, tables)
  claim is_applied_on(
    rule,
    @condition(),
    selection.among(first_rows(old tables, settled).rows_from(@condition().table, 0)),
    first_rows(old tables, settled),
    contents(tables),
  )

  spec task = Task { rule, stages: @stages, settled: first_rows(tables, settled) }
  positions = indexes.prepare_for(@steps, tables, settled)
  spare_bytes = 4 * rule.body.sum(access => settled[access.table])
  join = Join {
    head: rule.head,
    steps: @steps,
    indexes,
    positions,
    spare_bytes,
    task: proof_only(task),
  }

  proof join_is_ready(join, tables, settled)

  var cursor = Cursor { registers: rule.registers }
  source = @trigger.access.table
  spec rows = selection.among(task.settled.rows_from(source, 0))
  spec search = task.first_search(@trigger, rows, tables)
  proof first_search_opens(task, @trigger, rows, tables)
  for at in 0..selection.size() {
    invariant search.is_at(at, cursor.registers, tables),
      cursor.visits.are_finished(join, contents(tables))

    position = selection.position(at)
    spec before = cursor.registers
    spec earlier = tables
    row = tables[source].row(position)

    // These keep the next proof short.
    prove row == search.rows[at], @trigger.assigns_once(), row.size == @trigger.assigns.size
    is_match = @trigger.matches(row, edit cursor.registers)
    proof row_is_compared(search, at, before, cursor.registers, is_match, tables)
    if not is_match { continue }

    spec matched = cursor.registers
    proof still_ready(join, old tables, tables)
    join.continue_from(0, edit cursor, edit tables)
    proof match_is_followed(search, at, matched, cursor.registers, earlier, tables)
    if @trigger.needs_one_match { break }
  }

  proof first_search_ends(task, @trigger, rows, cursor.registers, old tables, tables)
  proof indexes_still_fit(indexes, old tables, tables, settled, settled)
}

// Returns the position of each step's index, or none for a plain test, which needs none.
fn Indexes.prepare_for(edit self, steps: [Step], tables: [RowSet], settled: [Size]) -> List<Int?> {
  proved require @are_of(tables, settled)
  claim @are_of(tables, settled), result.size == steps.size
  claim every at, step in steps { @is_ready_for(step, result[at], settled) }

  var positions = List<Int?>()
  for step in steps {
    positions.push(
      if step.is_test() {
        none
      } else {
        @prepare(step.access.table, step.key_columns, tables, settled)
      }
    )
  }

  positions
}

// Adds all that the rule concludes from the registers, which meet the steps before `depth`.
// Its parts are `inline`, since calling them for each match is measurably slower.
fn Join.continue_from(self, depth: Size, edit cursor: Cursor, edit tables: List<RowSet>) {
  proved require @can_continue(depth, cursor, tables)
  decreases (@steps.size - depth, 2)
  claim @has_continued(depth, (old cursor).registers, cursor, old tables, tables)

  if depth == @steps.size {
    @add_head(edit cursor, edit tables)
  } else if @positions[depth] is some(index) {
    @look_up(depth, index, edit cursor, edit tables)
  } else {
    @run_test(depth, edit cursor, edit tables)
  }
}

inline fn Join.add_head(self, edit cursor: Cursor, edit tables: List<RowSet>) {
  proved require @can_continue(@steps.size, cursor, tables)
  claim @has_continued(@steps.size, (old cursor).registers, cursor, old tables, tables)

  copy_values(@head.registers, cursor.registers, edit cursor.scratch)
  tables[@head.table].add(cursor.scratch)
  proof head_is_added(@task.stages[@steps.size], @task, cursor.registers, old tables, tables)
  proof visits_still_count(cursor.visits, self, old tables, tables)
}

// A plain test has a value for every column, so it goes on if its table has that row.
inline fn Join.run_test(self, depth: Size, edit cursor: Cursor, edit tables: List<RowSet>) {
  proved require @can_continue(depth, cursor, tables), depth < @steps.size
  proved require @positions[depth] is none
  decreases (@steps.size - depth, 1)
  claim @has_continued(depth, (old cursor).registers, cursor, old tables, tables)

  step = @steps[depth]
  spec start = cursor.registers
  spec stage = @task.stages[depth]
  spec next = @task.stages[depth + 1]
  copy_values(step.access.registers, cursor.registers, edit cursor.scratch)
  proof test_is_enough(step, stage, next, @task, start, contents(tables))
  if not tables[step.access.table].has(cursor.scratch) { return }

  proof next_stage_is_reached(step, stage, next, @task.rule, start, start, tables, tables)
  @continue_from(depth + 1, edit cursor, edit tables)
  proof match_is_tried(step, stage, next, @task, start, start, contents(tables))
  proof test_is_enough(step, stage, next, @task, start, contents(tables))
}

// Finds the step's group in the index at that position, and tries it unless this visit is a repeat.
inline fn Join.look_up(
  self,
  depth: Size,
  position: Int,
  edit cursor: Cursor,
  edit tables: List<RowSet>,
) {
  proved require @can_continue(depth, cursor, tables), depth < @steps.size
  proved require @positions[depth] == position
  decreases (@steps.size - depth, 1)
  claim @has_continued(depth, (old cursor).registers, cursor, old tables, tables)

  step = @steps[depth]
  spec start = cursor.registers
  spec stage = @task.stages[depth]
  spec next = @task.stages[depth + 1]
  prove step.leads(@task.rule, stage, next), step.access.registers.size > 0
  step.copy_key(cursor.registers, edit cursor.scratch)
  proof group_has_rows(step, position, @indexes, @task, start, cursor.scratch)
  proof group_is_enough(step, stage, next, @task, start, contents(tables))
  index = @indexes.all.value_at(position)
  group = index.groups.get(cursor.scratch) else return
  if step.visit_key is some(key)
      and cursor.visits.has(depth, key, cursor.registers, edit cursor.scratch) {
    return
  }

  @try_group(depth, group, edit cursor, edit tables)
  if step.visit_key is some(key) {
    spec known = cursor.visits
    cursor.visits.add(depth, key, cursor.registers, index, edit cursor.scratch)
    proof visit_is_added(
      known,
      cursor.visits,
      self,
      depth,
      start,
      cursor.registers,
      contents(tables),
    )
  }
}

// Goes on from each useful row of the step's group that matches. The rows are end to end.
inline fn Join.try_group(
  self,
  depth: Size,
  group: [u32],
  edit cursor: Cursor,
  edit tables: List<RowSet>,
) {
  proved require @can_continue(depth, cursor, tables), depth < @steps.size
  proved require @steps[depth].has_group(group, @task, cursor.registers)
  decreases (@steps.size - depth, 0)
  claim @has_continued(depth, (old cursor).registers, cursor, old tables, tables)

  step = @steps[depth]
  spec start = cursor.registers
  prove step.leads(@task.rule, @task.stages[depth], @task.stages[depth + 1]), step.assigns_once()
  width = step.access.registers.size
  selection = @useful_rows(step, proof_only(depth), group, cursor.registers, edit tables)
  spec rows = selection.among(step.group(@task, start))
  spec search = @task.search(step, depth, rows, start, old tables)
  proof search_opens(self, depth, rows, start, old tables, tables)
  proof visits_still_count(cursor.visits, self, old tables, tables)
  for at in 0..selection.size() {
    invariant search.is_at(at, cursor.registers, tables)
    invariant cursor.visits.are_finished(self, contents(tables))

    position = selection.position(at)
    row = group[position * width..(position + 1) * width]
    spec before = cursor.registers
    spec earlier = tables
    prove row == search.rows[at]
    is_match = step.matches(row, edit cursor.registers)
    proof row_is_compared(search, at, before, cursor.registers, is_match, tables)
    if not is_match { continue }

    spec matched = cursor.registers
    proof still_ready(self, old tables, tables)
    @continue_from(depth + 1, edit cursor, edit tables)
    proof match_is_followed(search, at, matched, cursor.registers, earlier, tables)
    if step.needs_one_match { break }
  }

  proof search_ends(@task, step, depth, rows, start, cursor.registers, old tables, tables)
}

// Selects from the step's group, whose rows are end to end. If that's large and the step completes
// the head, it leaves out the rows that would conclude nothing new.
fn Join.useful_rows(
  self,
  step: Step,
  depth: ProofOnly<Size>,
  group: [u32],
  registers: [u32],
  edit tables: List<RowSet>,
) -> Selection {
  spec rows = step.group(@task, registers)
  proved require depth < @steps.size, step == @steps[depth], @is_ready(tables)
  proved require step.has_group(group, @task, registers)
  proved require registers.size == @task.rule.registers.size
  claim adds_consequences(@task.rule, old tables, tables), result.fits(rows.size)
  claim @task.stages[depth].needs_only(
    @task,
    step.access,
    result.among(rows),
    registers,
    contents(old tables),
  )

  spec stage = @task.stages[depth]
  spec next = @task.stages[depth + 1]
  proof group_is_enough(step, stage, next, @task, registers, contents(tables))
  width = step.access.registers.size
  var selection = Selection { first: 0, end: group.size / width }
  if step.completes is some(completion) and selection.end >= large_group {
    row = @head.registers.map(register => registers[register])
    offers = Offers { cells: group, width, column: completion.column }
    selection.chosen =
      tables[@head.table].new_offers(row, completion.head_column, offers, @spare_bytes)
    prove contents(tables) == contents(old tables)
    prove every position in 0..rows.size {
      offers.value(position) == rows[position][completion.column]
    }

    proof others_are_concluded(step, stage, next, @task, registers, selection, contents(old tables))
  }

  selection
}

// Replaces `key` with the values of the step's key columns.
inline fn Step.copy_key(self, registers: [u32], edit key: List<u32>) {
  claim key == key_of(project(@access, registers), @key_columns)

  key.clear()
  for column in @key_columns { key.push(registers[@access.registers[column]]) }
}

// Assigns the step's new variables from the row, and returns whether the rest of the row matches.
fn Step.matches(self, row: [u32], edit registers: List<u32>) -> Bool {
  claim if @assigns_once() and row.size == @assigns.size {
    @has_compared(row, old registers, registers, result)
  }

  for column, register in @access.registers {
    invariant if @assigns_once() {
      every at in 0..column {
        row.get(at) is not none and registers.get(@access.registers[at]) == row.get(at)
      }
    }

    if @assigns[column] {
      registers[register] = row[column]
    } else if registers[register] != row[column] {
      return false
    }
  }

  true
}

fn copy_values(chosen: [Size], registers: [u32], edit values: List<u32>) {
  claim values == key_of(registers, chosen)

  values.clear()
  for register in chosen { values.push(registers[register]) }
}
