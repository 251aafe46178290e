// Applies one rule to the rows that are new in one of its conditions.
import random
import ./proofs/engine/promises {
  Model, Valuation, adds_consequences, are_counts_of, conclusion_is_added, contents, first_rows,
  fits, gains, grows, is_applied, is_applied_on, is_applied_to, is_runnable, project,
}
import ./rows { Offers, RowSet, is_flattened }

part batches
part routes
part trials
part visits
part proofs/engine/batches
part proofs/engine/indexes
part proofs/engine/joins
part proofs/engine/plans
part proofs/engine/visits

// A lookup that matches this many rows is worth sifting for those that conclude something new.
const large_group = 16

// An atom whose relation is a position in a list of tables, and whose terms are registers.
pub data Access { table: Size, registers: List<Size> }

// The first `variable_count` registers are the variables. The rest hold the rule's constants.
pub data CompiledRule {
  head: Access,
  body: List<Access>,
  registers: List<u32>,
  variable_count: Size,
}

// Returns whether one of the selected rows has the condition's constants.
fn CompiledRule.may_match(self, condition: Access, rows: RowSet, selection: Selection) -> Bool {
  claim if not result and selection.fits(rows.size) {
    every valuation: Valuation {
      if fits(self, valuation.values) {
        not selection.among(rows.rows).has(project(condition, valuation.values))
      }
    }
  }

  for at in 0..selection.size() {
    if @has_constants(condition, rows.row(selection.position(at))) { return true }
  }

  false
}

fn CompiledRule.has_constants(self, condition: Access, row: [u32]) -> Bool {
  for column, register in condition.registers {
    if register >= @variable_count and row[column] != @registers[register] { return false }
  }

  true
}

fn CompiledRule.is_read(self, register: Size, later: [Access]) -> Bool {
  @head.registers.has(register) or later.any(access => access.registers.has(register))
}

fn CompiledRule.has_set_variable(self, access: Access, is_set: [Bool]) -> Bool {
  access.registers.any(register => register < @variable_count and is_set[register])
}

// The order in which to look up a rule's conditions, once a row has matched `trigger`.
type Plan { trigger: Step, steps: List<Step>, stages: ProofOnly<List<Stage>> }

type Step {
  access: Access,
  // For each column, whether it gives its register a value. The others have to match theirs.
  assigns: List<Bool>,
  // The columns whose values are known before this step.
  key_columns: List<Size>,
  // If nothing reads what this step assigns, one match is as good as many.
  needs_one_match: Bool,
  // The variables that still matter before this step, if several matches may agree on them all.
  visit_key: List<Size>? = none,
  // The one value that the head still lacks, if this step supplies it.
  completes: Completion? = none,
}

type Completion { column: Size, head_column: Size }

// A table's first `size` rows, grouped by their key. Each group has its rows end to end.
type Index { size: Size = 0, groups: Map<List<u32>, List<u32>> = Map() }

// Indexes are made when a plan first needs them, and are found by their table and key columns.
pub type Indexes { all: Map<(Size, List<Size>), Index> = Map() }

pub fn Indexes.new() -> Indexes { Indexes {} }

spec fn Plan.condition(self) -> Access { @trigger.access }

// How a plan chooses its next condition, when none is a plain test.
type Order =
  | fewest_matches  // as measured on the trigger's selected rows
  | connected       // the first that shares a variable with those before it

// A plan is right for any rows, but may be slow for others than those that it was measured on.
fn Plan.new(
  rule: CompiledRule,
  trigger: Size,
  selection: Selection,
  order: Order,
  settled: [Size],
  tables: [RowSet],
  edit indexes: Indexes,
) -> Plan {
  claim terminates
  claim result.is_for(rule, trigger)
  claim if (old indexes).are_of(tables, settled) { indexes.are_of(tables, settled) }

  var is_set = List.filled_by(rule.registers.size, register => register >= rule.variable_count)
  var waiting = copy rule.body, steps = List<Step>()
  first = waiting.remove(trigger)
  trigger_step = plan_step(first, rule, waiting, edit is_set)
  var trials = Trials {}, forgotten_count = 0
  if order is :fewest_matches and waiting.size > 1 {
    trials = Trials.of(trigger_step, rule, tables[first.table], selection)
  }

  spec var stages: List<Stage> = [Stage { is_set, waiting }]
  prove trigger_step.leads(rule, first_stage(rule), stages[0])
  while not waiting.is_empty() {
    invariant are_steps_for(steps, stages, rule), stages[steps.size] == Stage { is_set, waiting }
    invariant every access in waiting { rule.body.has(access) }

    // A plain test can't add matches, so nothing has to be measured to choose it.
    best = waiting.find_where(access => access.registers.all(register => is_set[register]))
      else waiting.find_min_by(access => match order {
        :fewest_matches => trials.matches_per_lookup(access, is_set, tables, settled, edit indexes)
        :connected => if rule.has_set_variable(access, is_set) { 0.0 } else { 1.0 }
      })
      else panic("a condition is waiting")
    next = waiting.remove(best)
    plain = plan_step(next, rule, waiting, edit is_set)
    step = plain.with_shortcuts(
      rule,
      is_set,
      waiting,
      edit forgotten_count,
      proof_only(stages[steps.size]),
    )
    if order is :fewest_matches and waiting.size > 1 and not step.is_test() {
      position = indexes.prepare(next.table, step.key_columns, tables, settled)
      trials.advance(step, indexes.all.value_at(position))
    }

    steps.push(step)
    spec stages += [Stage { is_set, waiting }]
  }

  Plan { trigger: trigger_step, steps, stages: proof_only(stages) }
}

fn key_columns(access: Access, is_set: [Bool]) -> List<Size> {
  claim are_key_columns(result, access, is_set)

  var columns = List<Size>()
  for column, register in access.registers {
    if is_set[register] { columns.push(column) }
  }

  columns
}

fn plan_step(access: Access, rule: CompiledRule, later: [Access], edit is_set: List<Bool>) -> Step {
  claim result.access == access, result.visit_key is none, result.completes is none
  claim result.sets_the_rest(rule, old is_set, Stage { is_set, waiting: later })

  var step = Step {
    access,
    assigns: [],
    key_columns: key_columns(access, is_set),
    needs_one_match: true,
  }

  for register in access.registers {
    if rule.is_read(register, later) and not is_set[register] { step.needs_one_match = false }
    step.assigns.push(not is_set[register])
    is_set[register] = true
  }

  step
}

// `is_set` and `later` are as the step leaves them.
fn Step.with_shortcuts(
  take self,
  rule: CompiledRule,
  is_set: [Bool],
  later: [Access],
  edit forgotten_count: Int,
  before: ProofOnly<Stage>,
) -> Step {
  spec after = Stage { is_set, waiting: later }
  proved require @sets_the_rest(rule, before.is_set, after), @visit_key is none, @completes is none
  proved require every access in before.waiting { access == @access or later.has(access) }
  claim result.access == (old self).access
  claim result.sets_the_rest(rule, before.is_set, after), result.has_right_shortcuts(rule, before)

  if @needs_one_match { return self }
  key = visit_key(self, rule, is_set, later, edit forgotten_count)
  completes = completion(self, rule.head, is_set)
  Step { ..self, visit_key: key, completes }
}

// Returns none unless the step sets just one of the head's columns, and the rest were set before
// it.
fn completion(step: Step, head: Access, is_set: [Bool]) -> Completion? {
  claim if result is some(found) and step.assigns_once() {
    found.joins(step.access, head) and every at, register in head.registers {
      at == found.head_column or (is_set.get(register) else false) and not step.sets(register)
    }
  }

  var found: Completion? = none
  for head_column, register in head.registers {
    invariant if step.assigns_once() {
      every at in 0..head_column {
        found?.head_column == at
          or (is_set.get(head.registers[at]) else false) and not step.sets(head.registers[at])
      }
    }

    if not is_set[register] { return none }
    if step.access.registers.find(register) is some(column) and step.assigns[column] {
      if found is not none { return none }
      found = Completion { column, head_column }
    }
  }

  found
}

fn Step.is_test(self) -> Bool { @key_columns.size == @access.registers.size }

// Assigns the step's new variables from the row, and returns whether the rest of the row matches.
fn Step.matches(self, row: [u32], edit registers: List<u32>) -> Bool {
  claim if @assigns_once() and row.size == @assigns.size {
    @has_compared(row, old registers, registers, result)
  }

  for column, register in @access.registers {
    invariant if @assigns_once() {
      every at in 0..column {
        row.get(at) is not none and registers.get(@access.registers[at]) == row.get(at)
      }
    }

    if @assigns[column] {
      registers[register] = row[column]
    } else if registers[register] != row[column] {
      return false
    }
  }

  true
}

// Returns the position of the table's index on those columns, which then has its settled rows.
fn Indexes.prepare(
  edit self,
  table: Size,
  columns: List<Size>,
  tables: [RowSet],
  settled: [Size],
) -> Int {
  claim if (old self).are_of(tables, settled) {
    @are_of(tables, settled) and @is_ready(result, table, columns, settled)
  }

  // An index that was ready still is.
  claim @all.size >= old @all.size
  claim every at in 0..old @all.size {
    @all.key_at(at) == (old @all).key_at(at)
      and @all.value_at(at).size >= (old @all).value_at(at).size
  }

  position = @all.position_or_insert((table, columns), Index {})
  @all.value_at(position).catch_up(tables[table], columns, settled[table])
  proof new_index_is_right(tables[table], columns)
  position
}

fn Index.catch_up(edit self, rows: RowSet, columns: [Size], size: Size) {
  claim @size == max(old @size, size)
  claim if (old self).is_of(rows, columns) and size <= rows.size { @is_of(rows, columns) }

  var key = List<u32>()
  while @size < size {
    invariant old @size <= @size <= max(old @size, size)
    invariant if (old self).is_of(rows, columns) and size <= rows.size { @is_of(rows, columns) }

    spec before = self
    row = rows.row(@size)
    key.clear()
    for at, column in columns {
      invariant key == key_of(row, columns[..at])

      key.push(row[column])
    }

    @groups.get_or_insert(key, []).extend(row)
    @size += 1
    prove if before.is_of(rows, columns) and size <= rows.size { @is_of(rows, columns) } by {
      row_is_grouped(before, self, rows, columns, key)
    }
  }
}

// What stays the same throughout one application of a rule.
type Join {
  head: read Access,
  steps: [Step],
  indexes: read Indexes,
  positions: [Int?],
  // How much the head's table may use to recognize its rows, which is less than the rule reads.
  spare_bytes: Int,
  task: ProofOnly<Task>,
}

// Adds all that the rule concludes when its trigger matches a selected row, and its other
// conditions match settled rows. `settled` says how many of those each table has.
fn Plan.apply(
  self,
  rule: CompiledRule,
  selection: Selection,
  settled: [Size],
  edit tables: List<RowSet>,
  edit indexes: Indexes,
) {
  proved require any trigger in 0..rule.body.size { @is_for(rule, trigger) }
  proved require is_runnable(rule, tables), indexes.are_of(tables, settled)
  proved require selection.fits(settled.get(@condition().table) else 0)
  claim terminates
  claim indexes.are_of(tables, settled)
  claim adds_consequences(rule, old tables, tables)
  claim is_applied_on(
    rule,
    @condition(),
    selection.among(first_rows(old tables, settled).rows_from(@condition().table, 0)),
    first_rows(old tables, settled),
    contents(tables),
  )

  spec task = Task { rule, stages: @stages, settled: first_rows(tables, settled) }
  positions = indexes.prepare_for(@steps, tables, settled)
  spare_bytes = 4 * rule.body.sum(access => settled[access.table])
  join = Join {
    head: rule.head,
    steps: @steps,
    indexes,
    positions,
    spare_bytes,
    task: proof_only(task),
  }

  proof join_is_ready(join, tables, settled)

  var registers = copy rule.registers, scratch = List<u32>(), visits = Visits {}
  source = @trigger.access.table
  spec rows = selection.among(task.settled.rows_from(source, 0))
  spec search = task.first_search(@trigger, rows, tables)
  proof first_search_opens(task, @trigger, rows, tables)
  for at in 0..selection.size() {
    invariant search.is_at(at, registers, tables), visits.are_finished(join, contents(tables))

    position = selection.position(at)
    spec before = registers
    spec earlier = tables
    row = tables[source].row(position)

    // These keep the next proof short.
    prove row == search.rows[at], @trigger.assigns_once(), row.size == @trigger.assigns.size
    is_match = @trigger.matches(row, edit registers)
    proof row_is_compared(search, at, before, registers, is_match, tables)
    if not is_match { continue }

    spec matched = registers
    proof still_ready(join, old tables, tables)
    join.continue_from(0, edit registers, edit scratch, edit visits, edit tables)
    proof match_is_followed(search, at, matched, registers, earlier, tables)
    if @trigger.needs_one_match { break }
  }

  proof first_search_ends(task, @trigger, rows, registers, old tables, tables)
  proof indexes_still_fit(indexes, old tables, tables, settled, settled)
}

// Returns the position of each step's index, or none for a plain test, which needs none.
fn Indexes.prepare_for(edit self, steps: [Step], tables: [RowSet], settled: [Size]) -> List<Int?> {
  proved require @are_of(tables, settled)
  claim @are_of(tables, settled), result.size == steps.size
  claim every at, step in steps { @is_ready_for(step, result[at], settled) }

  var positions = List<Int?>()
  for step in steps {
    positions.push(
      if step.is_test() {
        none
      } else {
        @prepare(step.access.table, step.key_columns, tables, settled)
      }
    )
  }

  positions
}

fn Join.continue_from(
  self,
  depth: Size,
  edit registers: List<u32>,
  edit scratch: List<u32>,
  edit visits: Visits,
  edit tables: List<RowSet>,
) {
  proved require @is_ready(tables), depth <= @steps.size
  proved require @task.stages[depth].is_reached(@task.rule, registers, contents(tables))
  proved require visits.are_finished(self, contents(tables))
  decreases @steps.size - depth
  claim visits.are_finished(self, contents(tables))
  claim @task.stages[depth].keeps(old registers, registers)
  claim adds_consequences(@task.rule, old tables, tables)
  claim @task.stages[depth].is_finished(@task, old registers, contents(tables))

  spec stage = @task.stages[depth]
  scratch.clear()
  step = @steps.get(depth) else {
    for register in @head.registers { scratch.push(registers[register]) }
    prove scratch == project(@head, registers)
    tables[@head.table].add(scratch)
    proof head_is_added(stage, @task, registers, old tables, tables)
    proof visits_still_count(visits, self, old tables, tables)
    return
  }

  spec next = @task.stages[depth + 1]
  prove step.leads(@task.rule, stage, next), step.assigns_once()
  for at, column in step.key_columns {
    invariant scratch == key_of(project(step.access, registers), step.key_columns[..at])

    scratch.push(registers[step.access.registers[column]])
  }

  index = @positions[depth] else {
    proof test_is_enough(step, stage, next, @task, registers, contents(tables))
    if tables[step.access.table].has(scratch) {
      proof next_stage_is_reached(
        step, stage, next, @task.rule, registers, registers, tables, tables,
      )
      @continue_from(depth + 1, edit registers, edit scratch, edit visits, edit tables)
      proof match_is_tried(step, stage, next, @task, old registers, old registers, contents(tables))
      proof test_is_enough(step, stage, next, @task, old registers, contents(tables))
    }

    return
  }

  prove step.access.registers.size > 0
  proof group_has_rows(step, index, @indexes, @task, registers, scratch)
  proof group_is_enough(step, stage, next, @task, registers, contents(tables))
  group = @indexes.all.value_at(index).groups.get(scratch) else return
  if step.visit_key is some(key) and visits.has(depth, key, registers, edit scratch) { return }

  width = step.access.registers.size
  selection = @useful_rows(step, proof_only(depth), group, registers, edit tables)
  spec rows = selection.among(step.group(@task, registers))
  spec search = @task.search(step, depth, rows, registers, old tables)
  proof search_opens(self, depth, rows, registers, old tables, tables)
  proof visits_still_count(visits, self, old tables, tables)
  for at in 0..selection.size() {
    invariant search.is_at(at, registers, tables), visits.are_finished(self, contents(tables))

    position = selection.position(at)
    row = group[position * width..(position + 1) * width]
    spec before = registers
    spec earlier = tables
    prove row == search.rows[at]
    is_match = step.matches(row, edit registers)
    proof row_is_compared(search, at, before, registers, is_match, tables)
    if not is_match { continue }

    spec matched = registers
    proof still_ready(self, old tables, tables)
    @continue_from(depth + 1, edit registers, edit scratch, edit visits, edit tables)
    proof match_is_followed(search, at, matched, registers, earlier, tables)
    if step.needs_one_match { break }
  }

  proof search_ends(@task, step, depth, rows, old registers, registers, old tables, tables)
  if step.visit_key is some(key) {
    spec known = visits
    visits.add(depth, key, registers, @indexes.all.value_at(index), edit scratch)
    proof visit_is_added(known, visits, self, depth, old registers, registers, contents(tables))
  }
}

// Selects from the step's group, whose rows are end to end. If that's large and the step completes
// the head, it leaves out the rows that would conclude nothing new.
fn Join.useful_rows(
  self,
  step: Step,
  depth: ProofOnly<Size>,
  group: [u32],
  registers: [u32],
  edit tables: List<RowSet>,
) -> Selection {
  spec rows = step.group(@task, registers)
  proved require depth < @steps.size, step == @steps[depth], @is_ready(tables)
  proved require step.access.registers.size > 0,
    is_flattened(group, rows, step.access.registers.size)
  proved require registers.size == @task.rule.registers.size
  claim adds_consequences(@task.rule, old tables, tables), result.fits(rows.size)
  claim @task.stages[depth].needs_only(
    @task,
    step.access,
    result.among(rows),
    registers,
    contents(old tables),
  )

  spec stage = @task.stages[depth]
  spec next = @task.stages[depth + 1]
  proof group_is_enough(step, stage, next, @task, registers, contents(tables))
  width = step.access.registers.size
  var selection = Selection { first: 0, end: group.size / width }
  if step.completes is some(completion) and selection.end >= large_group {
    row = @head.registers.map(register => registers[register])
    offers = Offers { cells: group, width, column: completion.column }
    selection.chosen =
      tables[@head.table].new_offers(row, completion.head_column, offers, @spare_bytes)
    prove contents(tables) == contents(old tables)
    prove every position in 0..rows.size {
      offers.value(position) == rows[position][completion.column]
    }

    proof others_are_concluded(step, stage, next, @task, registers, selection, contents(old tables))
  }

  selection
}
