// Chooses where a join starts. That's usually at the new rows. But from the middle of a long rule,
// it would pair all that it reaches on one side with all on the other, so it can be far cheaper to
// walk through the whole rule again from one end.
part of joins

// A walk has to look this many times as cheap, since costs are only estimates.
const walk_margin = 2.0

// Measuring a walk may index its tables, which takes memory. That's only worth it if the usual plan
// would go through the largest of them this many times.
const costly_passes = 64.0

fn all_rows(access: Access, settled: [Size]) -> Selection {
  Selection { first: 0, end: settled[access.table] }
}

// Returns a plan for all of the settled rows, if one looks cheaper than `plan` is for the new ones.
fn CompiledRule.cheaper_walk(
  self,
  plan: Plan,
  selection: Selection,
  settled: [Size],
  tables: [RowSet],
  edit indexes: Indexes,
) -> Plan? {
  claim if result is some(walk) {
    any start in 0..@body.size { walk.is_for(self, start) }
  }

  claim if (old indexes).are_of(tables, settled) { indexes.are_of(tables, settled) }

  // It takes two steps that multiply the matches to pair one side with the other.
  if plan.steps.count(step => not step.needs_one_match) < 2 { return none }
  usual = plan.cost(self, selection, settled, tables, edit indexes)
  if @body.any(access => usual < costly_passes * F64(settled[access.table])) { return none }

  var best: Plan? = none, limit = usual / walk_margin
  for start, access in @body {
    if not access.registers.any(register => @head.registers.has(register)) { continue }
    rows = all_rows(access, settled)
    walk = Plan.new(self, start, rows, :connected, settled, tables, edit indexes)
    cost = walk.cost(self, rows, settled, tables, edit indexes)
    if cost < limit { (best, limit) = (walk, cost) }
  }

  best
}

// Returns about how many rows the plan would go through, for the trigger's selected ones.
fn Plan.cost(
  self,
  rule: CompiledRule,
  selection: Selection,
  settled: [Size],
  tables: [RowSet],
  edit indexes: Indexes,
) -> F64 {
  claim if (old indexes).are_of(tables, settled) { indexes.are_of(tables, settled) }

  rows = tables[@trigger.access.table]
  var trials = Trials.of(@trigger, rule, rows, selection), cost = F64(selection.size()), ways = 0.0
  for at in 0..selection.size() {
    if rule.has_constants(@trigger.access, rows.row(selection.position(at))) { ways += 1.0 }
  }

  // For each register, the number of ways to the step that set it.
  var ways_to = List.filled(rule.registers.size, ways)
  for step in @steps {
    if step.is_test() {
      cost += ways
      ways *= trials.share_meeting(step.access, tables[step.access.table])
      continue
    }

    position = indexes.prepare(step.access.table, step.key_columns, tables, settled)
    index = indexes.all.value_at(position)
    matches = trials.matches_in(step.access, step.key_columns, index)
    trials.advance(step, index)
    cost += ways
    ways *= if step.needs_one_match { min(matches, 1.0) } else { matches }

    // The step goes through its table at most once for each set of values that it carries along.
    if step.visit_key is some(key) {
      carried = key.filter(register => not step.access.registers.has(register))
      ways =
        min(ways, F64(index.size) * (carried.map(register => ways_to[register]).max() else 1.0))
    }

    cost += ways
    for column, register in step.access.registers {
      if step.assigns[column] { ways_to[register] = ways }
    }
  }

  cost
}
