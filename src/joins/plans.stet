// Chooses the order in which a join meets a rule's conditions, and what it does at each.
part of joins

// The order in which to look up a rule's conditions, once a row has matched `trigger`.
type Plan { trigger: Step, steps: List<Step>, stages: ProofOnly<List<Stage>> }

type Step {
  access: Access,
  // For each column, whether it gives its register a value. The others have to match theirs.
  assigns: List<Bool>,
  // The columns whose values are known before this step.
  key_columns: List<Size>,
  // If nothing reads what this step assigns, one match is as good as many.
  needs_one_match: Bool,
  // The variables that still matter before this step, if several matches may agree on them all.
  visit_key: List<Size>? = none,
  // The one value that the head still lacks, if this step supplies it.
  completes: Completion? = none,
}

type Completion { column: Size, head_column: Size }

spec fn Plan.condition(self) -> Access { @trigger.access }

// How a plan chooses its next condition, when none is a plain test.
type Order =
  | fewest_matches  // as measured on the trigger's selected rows
  | connected       // the first that shares a variable with those before it

// A plan is right for any rows, but may be slow for others than those that it was measured on.
fn Plan.new(
  rule: CompiledRule,
  trigger: Size,
  selection: Selection,
  order: Order,
  settled: [Size],
  tables: [RowSet],
  edit indexes: Indexes,
) -> Plan {
  claim terminates
  claim result.is_for(rule, trigger)
  claim if (old indexes).are_of(tables, settled) { indexes.are_of(tables, settled) }

  var is_set = List.filled_by(rule.registers.size, register => register >= rule.variable_count)
  var waiting = copy rule.body, steps = List<Step>()
  first = waiting.remove(trigger)
  trigger_step = plan_step(first, rule, waiting, edit is_set)
  var trials = Trials {}, forgotten_count = 0
  if order is :fewest_matches and waiting.size > 1 {
    trials = Trials.of(trigger_step, rule, tables[first.table], selection)
  }

  spec var stages: List<Stage> = [Stage { is_set, waiting }]
  prove trigger_step.leads(rule, first_stage(rule), stages[0])
  while not waiting.is_empty() {
    invariant are_steps_for(steps, stages, rule), stages[steps.size] == Stage { is_set, waiting }
    invariant every access in waiting { rule.body.has(access) }

    // A plain test can't add matches, so nothing has to be measured to choose it.
    best = waiting.find_where(access => access.registers.all(register => is_set[register]))
      else waiting.find_min_by(access => match order {
        :fewest_matches => trials.matches_per_lookup(access, is_set, tables, settled, edit indexes)
        :connected => if rule.has_set_variable(access, is_set) { 0.0 } else { 1.0 }
      })
      else panic("a condition is waiting")
    next = waiting.remove(best)
    plain = plan_step(next, rule, waiting, edit is_set)
    step = plain.with_shortcuts(
      rule,
      is_set,
      waiting,
      edit forgotten_count,
      proof_only(stages[steps.size]),
    )
    if order is :fewest_matches and waiting.size > 1 and not step.is_test() {
      position = indexes.prepare(next.table, step.key_columns, tables, settled)
      trials.advance(step, indexes.all.value_at(position))
    }

    steps.push(step)
    spec stages += [Stage { is_set, waiting }]
  }

  Plan { trigger: trigger_step, steps, stages: proof_only(stages) }
}

fn plan_step(access: Access, rule: CompiledRule, later: [Access], edit is_set: List<Bool>) -> Step {
  claim result.access == access, result.visit_key is none, result.completes is none
  claim result.sets_the_rest(rule, old is_set, Stage { is_set, waiting: later })

  var step = Step {
    access,
    assigns: [],
    key_columns: key_columns(access, is_set),
    needs_one_match: true,
  }

  for register in access.registers {
    if rule.is_read(register, later) and not is_set[register] { step.needs_one_match = false }
    step.assigns.push(not is_set[register])
    is_set[register] = true
  }

  step
}

// `is_set` and `later` are as the step leaves them.
fn Step.with_shortcuts(
  take self,
  rule: CompiledRule,
  is_set: [Bool],
  later: [Access],
  edit forgotten_count: Int,
  before: ProofOnly<Stage>,
) -> Step {
  spec after = Stage { is_set, waiting: later }
  proved require @sets_the_rest(rule, before.is_set, after), @visit_key is none, @completes is none
  proved require every access in before.waiting { access == @access or later.has(access) }
  claim result.access == (old self).access
  claim result.sets_the_rest(rule, before.is_set, after), result.has_right_shortcuts(rule, before)

  if @needs_one_match { return self }
  key = visit_key(self, rule, is_set, later, edit forgotten_count)
  completes = completion(self, rule.head, is_set)
  Step { ..self, visit_key: key, completes }
}

fn key_columns(access: Access, is_set: [Bool]) -> List<Size> {
  claim are_key_columns(result, access, is_set)

  var columns = List<Size>()
  for column, register in access.registers {
    if is_set[register] { columns.push(column) }
  }

  columns
}

// Returns none unless the step sets just one of the head's columns, and the rest were set before
// it.
fn completion(step: Step, head: Access, is_set: [Bool]) -> Completion? {
  claim if result is some(found) and step.assigns_once() {
    found.joins(step.access, head) and every at, register in head.registers {
      at == found.head_column or (is_set.get(register) else false) and not step.sets(register)
    }
  }

  var found: Completion? = none
  for head_column, register in head.registers {
    invariant if step.assigns_once() {
      every at in 0..head_column {
        found?.head_column == at
          or (is_set.get(head.registers[at]) else false) and not step.sets(head.registers[at])
      }
    }

    if not is_set[register] { return none }
    if step.access.registers.find(register) is some(column) and step.assigns[column] {
      if found is not none { return none }
      found = Completion { column, head_column }
    }
  }

  found
}

fn Step.is_test(self) -> Bool { @key_columns.size == @access.registers.size }

fn CompiledRule.is_read(self, register: Size, later: [Access]) -> Bool {
  @head.registers.has(register) or later.any(access => access.registers.has(register))
}

fn CompiledRule.has_set_variable(self, access: Access, is_set: [Bool]) -> Bool {
  access.registers.any(register => register < @variable_count and is_set[register])
}
