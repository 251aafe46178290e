// Chooses the order in which a join meets a rule's conditions, and what it does at each.
part of joins

// The order in which to look up a rule's conditions, once a row has matched `trigger`.
type Plan { trigger: Step, steps: List<Step>, stages: ProofOnly<List<Stage>> }

type Step {
  access: Access,
  // For each column, whether it gives its register a value. The others have to match theirs.
  assigns: List<Bool>,
  // The columns whose values are known before this step.
  key_columns: List<Size>,
  // If nothing reads what this step assigns, one match is as good as many.
  needs_one_match: Bool,
  // The variables that still matter before this step, if several matches may agree on them all.
  visit_key: List<Size>?,
  // The one value that the head still lacks, if this step supplies it.
  completes: Completion?,
}

type Completion { column: Size, head_column: Size }

spec fn Plan.condition(self) -> Access { @trigger.access }

// How a plan chooses its next condition, when none is a plain test.
type Order =
  | fewest_matches  // as measured on the trigger's selected rows
  | connected       // the first that shares a variable with those before it

// A plan is right for any rows, but may be slow for others than those that it was measured on.
fn Plan.new(
  rule: CompiledRule,
  trigger: Size,
  selection: Selection,
  order: Order,
  settled: [Size],
  tables: [RowSet],
  edit indexes: Indexes,
) -> Plan {
  claim terminates
  claim result.is_for(rule, trigger)
  claim if (old indexes).are_of(tables, settled) { indexes.are_of(tables, settled) }

  var is_set = List.filled_by(rule.registers.size, register => register >= rule.variable_count)
  var waiting = copy rule.body, steps = List<Step>()
  first = waiting.remove(trigger)
  trigger_step = Step.new(first, rule, is_set, earlier: [], later: waiting)
  mark_set(trigger_step.access, edit is_set)
  var trials = Trials {}
  if order is :fewest_matches and waiting.size > 1 {
    trials = Trials.of(trigger_step, rule, tables[trigger_step.access.table], selection)
  }

  spec var stages: List<Stage> = [Stage { is_set, waiting }]
  prove trigger_step.leads(rule, first_stage(rule), stages[0])
  while not waiting.is_empty() {
    invariant are_steps_for(steps, stages, rule), stages[steps.size] == Stage { is_set, waiting }
    invariant every access in waiting { rule.body.has(access) }

    // A plain test can't add matches, so nothing has to be measured to choose it.
    best = waiting.find_where(access => access.registers.all(register => is_set[register]))
      else waiting.find_min_by(access => match order {
        :fewest_matches => trials.matches_per_lookup(access, is_set, tables, settled, edit indexes)
        :connected => if rule.has_set_variable(access, is_set) { 0.0 } else { 1.0 }
      })
      else panic("a condition is waiting")
    next = waiting.remove(best)
    step = Step.new(next, rule, is_set, earlier: steps, later: waiting)
    mark_set(step.access, edit is_set)
    if order is :fewest_matches and waiting.size > 1 and not step.is_test() {
      position = indexes.prepare(step.access.table, step.key_columns, tables, settled)
      trials.advance(step, indexes.all.value_at(position))
    }

    steps.push(step)
    spec stages += [Stage { is_set, waiting }]
  }

  Plan { trigger: trigger_step, steps, stages: proof_only(stages) }
}

// `is_set` says which registers have values once the trigger and the earlier steps have matched.
inline fn Step.new(
  take access: Access,
  rule: CompiledRule,
  is_set: [Bool],
  earlier: [Step],
  later: [Access],
) -> Step {
  claim result.access == old access
  claim every before: Stage {
    every after: Stage {
      if before.is_set == is_set and after.waiting == later and after.follows(before, old access) {
        result.sets_the_rest(rule, is_set, after) and result.has_right_shortcuts(rule, before)
      }
    }
  }

  registers = access.registers
  needs_one_match = registers.all(register => is_set[register] or not rule.is_read(register, later))
  Step {
    assigns: List.filled_by(registers.size, column => {
      not is_set[registers[column]] and not registers[..column].has(registers[column])
    }),
    key_columns: key_columns(access, is_set),
    needs_one_match,
    visit_key: if needs_one_match { none } else { visit_key(access, rule, is_set, earlier, later) },
    completes: completion(access, rule.head, is_set),
    access,
  }
}

fn mark_set(access: Access, edit is_set: List<Bool>) {
  claim every register: Size {
    (is_set.get(register) else false)
      == (((old is_set).get(register) else false) or access.registers.has(register))
  }

  for register in access.registers { is_set[register] = true }
}

fn key_columns(access: Access, is_set: [Bool]) -> List<Size> {
  claim are_key_columns(result, access, is_set)

  var columns = List<Size>()
  for column, register in access.registers {
    if is_set[register] { columns.push(column) }
  }

  columns
}

// Returns none unless just one of the head's columns lacks a value, and the condition supplies it.
fn completion(access: Access, head: Access, is_set: [Bool]) -> Completion? {
  claim if result is some(found) {
    found.joins(access, head) and every at, register in head.registers {
      at == found.head_column or (is_set.get(register) else false)
    }
  }

  head_column = try head.registers.find_where(register => not is_set[register])
  if not head.registers[head_column + 1..].all(register => is_set[register]) { return none }
  Completion { column: try access.registers.find(head.registers[head_column]), head_column }
}

fn Step.is_test(self) -> Bool { @key_columns.size == @access.registers.size }

fn CompiledRule.is_read(self, register: Size, later: [Access]) -> Bool {
  @head.registers.has(register) or later.any(access => access.registers.has(register))
}

fn CompiledRule.has_set_variable(self, access: Access, is_set: [Bool]) -> Bool {
  access.registers.any(register => register < @variable_count and is_set[register])
}
