// Why settling one table at a time finds all that follows. None of this runs.
part of engine

spec fn Reader.is_for(self, table: Int, rules: [CompiledRule]) -> Bool {
  @rule < rules.size
    and @condition < rules[@rule].body.size
    and rules[@rule].body[@condition].table == table
}

// The readers are just the conditions on that table.
spec fn are_readers_of(readers: [Reader], table: Int, rules: [CompiledRule]) -> Bool {
  (every reader in readers { reader.is_for(table, rules) }) and every number, rule in rules {
    every condition, access in rule.body {
      if access.table == table { has_reader(readers, number, condition) }
    }
  }
}

spec fn has_reader(readers: [Reader], rule: Int, condition: Int) -> Bool {
  any reader in readers { reader.rule == rule and reader.condition == condition }
}

spec fn are_runnable(rules: [CompiledRule], tables: [RowSet]) -> Bool {
  every rule in rules { is_runnable(rule, tables) }
}

spec fn are_applied(rules: [CompiledRule], source: Model, target: Model) -> Bool {
  every rule in rules { is_applied(rule, source, target) }
}

// Any model that has the old rows, and obeys the rules, has the new ones too.
spec fn are_forced(rules: [CompiledRule], before: [RowSet], after: [RowSet]) -> Bool {
  grows(before, after) and every model: Model {
    if are_applied(rules, model, model) and contents(before).is_within(model) {
      contents(after).is_within(model)
    }
  }
}

// The queue has each table with rows that aren't settled, once.
spec fn lists_unsettled(queue: [Size], tables: [RowSet], settled: [Size]) -> Bool {
  are_counts_of(settled, tables)
    and queue.all_distinct(table => table)
    and (every table in queue { table < tables.size and settled[table] < tables[table].size })
    and every table in 0..tables.size {
      if settled[table] < tables[table].size {
        any queued in queue { queued == table }
      }
    }
}

spec fn Reader.is_done(
  self,
  rules: [CompiledRule],
  first_new: Int,
  settled: Model,
  tables: Model,
) -> Bool {
  rule = rules.get(@rule) else return false
  condition = rule.body.get(@condition) else return false
  is_applied_to(rule, condition, first_new, settled, tables)
}

proof fn still_forced(
  rules: [CompiledRule],
  rule: CompiledRule,
  first: [RowSet],
  before: [RowSet],
  after: [RowSet],
) {
  require rules.has(rule), are_forced(rules, first, before), adds_consequences(rule, before, after)
  claim are_forced(rules, first, after)
}

proof fn growth_keeps_rows(before: [RowSet], after: [RowSet], settled: [Size]) {
  require grows(before, after), are_counts_of(settled, before)
  claim contents(before).is_within(contents(after)), are_counts_of(settled, after)
  claim first_rows(before, settled) == first_rows(after, settled)
}

// A combination of settled rows either was settled before, or has one of the table's new rows.
proof fn new_combinations_are_tried(
  rules: [CompiledRule],
  readers: [Reader],
  table: Size,
  earlier: [Size],
  settled: [Size],
  before: [RowSet],
  after: [RowSet],
) {
  require are_counts_of(earlier, before), table < before.size, grows(before, after)
  require settled == earlier.with_item_at(table, before[table].size),
    are_readers_of(readers, table, rules)
  require are_applied(rules, first_rows(before, earlier), contents(before))
  require every reader in readers {
    reader.is_done(rules, earlier[table], first_rows(before, settled), contents(after))
  }

  claim are_applied(rules, first_rows(after, settled), contents(after))

  growth_keeps_rows(before, after, settled)
  (was, now) = (first_rows(before, earlier), first_rows(before, settled))
  prove every at in 0..before.size {
    now.tables[at]
      == if at == table {
        was.tables[at] + now.rows_from(table, earlier[table])
      } else {
        was.tables[at]
      }
  }

  prove every number in 0..rules.size {
    every valuation: Valuation {
      if now.meets_body(rules[number], valuation.values) {
        contents(after).meets(rules[number].head, valuation.values)
      }
    }
  } by {
    rule = rules[number]
    if rule.body.find_where(access => not was.meets(access, valuation.values)) is some(condition) {
      prove now.meets(rule.body[condition], valuation.values), rule.body[condition].table == table
      prove is_applied_to(rule, rule.body[condition], earlier[table], now, contents(after))
    } else {
      prove was.meets_body(rule, valuation.values)
    }
  }
}

// Before anything is settled, only a rule with no conditions applies.
proof fn nothing_else_applies(rules: [CompiledRule], tables: [RowSet], settled: [Size]) {
  require are_runnable(rules, tables), every count in settled { count == 0 }
  require every rule in rules {
    if rule.body.size == 0 { contents(tables).meets(rule.head, rule.registers) }
  }

  claim are_applied(rules, first_rows(tables, settled), contents(tables))

  prove every rule in rules {
    every valuation: Valuation {
      if first_rows(tables, settled).meets_body(rule, valuation.values) {
        contents(tables).meets(rule.head, valuation.values)
      }
    }
  } by {
    if rule.body.size > 0 {
      prove not first_rows(tables, settled).meets(rule.body[0], valuation.values)
    }
  }
}

proof fn all_are_settled(tables: [RowSet], settled: [Size]) {
  require lists_unsettled([], tables, settled)
  claim first_rows(tables, settled) == contents(tables)
}

// A table has fewer than 2^32 rows, and each round settles at least one.
spec fn room_left(settled: [Size]) -> Int {
  claim result >= 0

  settled.sum(count => max((1 << 32) - count, 0))
}

proof fn room_is_used(earlier: [Size], settled: [Size], table: Size, tables: [RowSet]) {
  require table < earlier.size, table < tables.size, earlier[table] < tables[table].size
  require settled == earlier.with_item_at(table, tables[table].size)
  claim room_left(settled) < room_left(earlier)
}
