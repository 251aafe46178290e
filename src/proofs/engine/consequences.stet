// Why tables that have just the rows that the compiled rules force have just the facts that follow.
// None of this runs.
part of engine

spec fn decode(cells: [u32], texts: [[u8]]) -> [[u8]] { cells.map(cell => texts.get(cell) else []) }

spec fn are_numbered(cells: [u32], texts: [[u8]]) -> Bool {
  every cell in cells { cell < texts.size }
}

spec fn Encoding.fits(self, tables: [RowSet]) -> Bool {
  @relations.size == tables.size
    and @relations.all_distinct(relation => relation)
    and @texts.all_distinct(text => text)
    and @texts.size <= 1 << 32
}

spec fn Encoding.has_fact(self, tables: [RowSet], relation: Relation, row: [[u8]]) -> Bool {
  any at, table in tables {
    @relations.get(at) == relation
      and any cells in table.rows { are_numbered(cells, @texts) and decode(cells, @texts) == row }
  }
}

// The tables have the given facts, and no others.
spec fn Encoding.has_given(self, tables: [RowSet], facts: [Fact]) -> Bool {
  @fits(tables)
    and (every fact in facts { @has_fact(tables, Relation { name: fact.name }, fact.values) })
    and every at, table in tables {
      every cells in table.rows {
        are_numbered(cells, @texts) and is_given(facts, @relations[at], decode(cells, @texts))
      }
    }
}

proof fn still_given(before: Database, after: Database, facts: [Fact], constants: Constants) {
  require before.encoding(constants).has_given(before.tables, facts), after.extends(before)
  claim after.encoding(constants).has_given(after.tables, facts)
}

// The row stands for the last of the facts.
proof fn fact_is_added(
  encoding: Encoding,
  facts: [Fact],
  table: Int,
  row: [u32],
  before: [RowSet],
  after: [RowSet],
) {
  require facts.size > 0,
    encoding.has_given(before, facts[..facts.size - 1]),
    gains(before, after, table, row)
  require encoding.relations[table] == Relation { name: facts[facts.size - 1].name }
  require are_numbered(row, encoding.texts),
    decode(row, encoding.texts) == facts[facts.size - 1].values
  claim encoding.has_given(after, facts)

  prove after[table].rows.has(row)
}

spec fn Encoding.is_true(self, facts: [Fact], rules: [Rule], table: Int, cells: [u32]) -> Bool {
  0 <= table < @relations.size
    and are_numbered(cells, @texts)
    and follows(facts, rules, @relations[table], decode(cells, @texts))
}

// The tables have all that follows, and nothing else.
spec fn Encoding.has_consequences(self, tables: [RowSet], facts: [Fact], rules: [Rule]) -> Bool {
  @fits(tables)
    and (every at, table in tables {
      every cells in table.rows { @is_true(facts, rules, at, cells) }
    })
    and every relation: Relation {
      every row: Row {
        if follows(facts, rules, relation, row.values) { @has_fact(tables, relation, row.values) }
      }
    }
}

proof fn saturation_finds_consequences(
  encoding: Encoding,
  facts: [Fact],
  rules: [Rule],
  compiled: [CompiledRule],
  given: [RowSet],
  tables: [RowSet],
) {
  require encoding.has_given(given, facts),
    are_compiled_from(compiled, rules, encoding),
    are_runnable(compiled, given)
  require are_forced(compiled, given, tables),
    are_applied(compiled, contents(tables), contents(tables))
  claim encoding.has_consequences(tables, facts, rules)

  // The true rows obey the rules and include the given ones, so they're all that was forced.
  model = true_rows(encoding, facts, rules, tables)
  prove every at in 0..rules.size { is_applied(compiled[at], model, model) } by {
    true_rows_obey(encoding, facts, rules, rules[at], compiled[at], tables)
  }

  prove every at, table in given {
    every cells in table.rows { model.has(at, cells) }
  } by {
    given_follows(facts, rules, encoding.relations[at], decode(cells, encoding.texts))
  }

  prove contents(tables).is_within(model)

  prove every relation: Relation {
    every row: Row {
      every derivation: Derivation {
        if is_valid(facts, rules, derivation.steps)
            and is_shown(facts, derivation.steps, relation, row.values) {
          encoding.has_fact(tables, relation, row.values)
        }
      }
    }
  } by {
    shown_is_found(encoding, facts, rules, compiled, tables, derivation.steps, relation, row.values)
  }
}

spec fn true_rows(encoding: Encoding, facts: [Fact], rules: [Rule], tables: [RowSet]) -> Model {
  opaque

  claim result.tables.size == tables.size
  claim every at in 0..tables.size {
    every row: Valuation {
      result.has(at, row.values)
        == (tables[at].rows.has(row.values) and encoding.is_true(facts, rules, at, row.values))
    }
  }

  Model {
    tables: range_list(0, tables.size)
      .map(at => tables[at].rows.filter(cells => encoding.is_true(facts, rules, at, cells))),
  }
}

proof fn true_rows_obey(
  encoding: Encoding,
  facts: [Fact],
  rules: [Rule],
  rule: Rule,
  compiled: CompiledRule,
  tables: [RowSet],
) {
  require rules.has(rule), is_compiled_from(compiled, rule, encoding), is_runnable(compiled, tables)
  require is_applied(compiled, contents(tables), contents(tables))
  claim is_applied(
    compiled,
    true_rows(encoding, facts, rules, tables),
    true_rows(encoding, facts, rules, tables),
  )

  model = true_rows(encoding, facts, rules, tables)
  prove every valuation: Valuation {
    if model.meets_body(compiled, valuation.values) { model.meets(compiled.head, valuation.values) }
  } by {
    values = valuation.values

    head_is_true(encoding, facts, rules, rule, compiled, tables, values)
  }
}

proof fn head_is_true(
  encoding: Encoding,
  facts: [Fact],
  rules: [Rule],
  rule: Rule,
  compiled: CompiledRule,
  tables: [RowSet],
  values: [u32],
) {
  require rules.has(rule),
    is_compiled_from(compiled, rule, encoding),
    is_runnable(compiled, tables),
    fits(compiled, values)
  require every access in compiled.body {
    encoding.is_true(facts, rules, access.table, project(access, values))
  }

  claim encoding.is_true(facts, rules, compiled.head.table, project(compiled.head, values))

  assignment = Assignment { values: decode(values, encoding.texts) }

  rule_applies(facts, rules, rule, assignment)
  access_decodes(encoding, compiled, compiled.head, rule.head, values)
}

proof fn access_decodes(
  encoding: Encoding,
  compiled: CompiledRule,
  access: Access,
  atom: Atom,
  values: [u32],
) {
  require is_access_for(access, atom, compiled.variable_count, compiled.registers, encoding)
  require fits(compiled, values), compiled.variable_count <= values.size
  claim decode(project(access, values), encoding.texts)
    == instance(atom.terms, Assignment { values: decode(values, encoding.texts) })
}

proof fn head_is_numbered(
  encoding: Encoding,
  compiled: CompiledRule,
  rule: Rule,
  tables: [RowSet],
  values: [u32],
) {
  require is_compiled_from(compiled, rule, encoding),
    is_runnable(compiled, tables),
    fits(compiled, values)
  require every access in compiled.body { are_numbered(project(access, values), encoding.texts) }
  claim are_numbered(project(compiled.head, values), encoding.texts)
}

// By induction on the derivation: its last step's conditions are in the tables, which obey its
// rule.
proof fn shown_is_found(
  encoding: Encoding,
  facts: [Fact],
  rules: [Rule],
  compiled: [CompiledRule],
  tables: [RowSet],
  steps: [Inference],
  relation: Relation,
  row: [[u8]],
) {
  require encoding.fits(tables),
    are_compiled_from(compiled, rules, encoding),
    are_runnable(compiled, tables)
  require are_applied(compiled, contents(tables), contents(tables))
  require every fact in facts {
    encoding.has_fact(tables, Relation { name: fact.name }, fact.values)
  }

  require is_valid(facts, rules, steps), is_shown(facts, steps, relation, row)
  decreases steps.size
  claim encoding.has_fact(tables, relation, row)

  if is_given(facts, relation, row) { return }
  last = steps[steps.size - 1]
  earlier = steps[..steps.size - 1]
  if not concludes(last, relation, row) {
    shown_is_found(encoding, facts, rules, compiled, tables, earlier, relation, row)
    return
  }

  prove every atom in last.rule.body {
    encoding.has_fact(tables, atom.relation, instance(atom.terms, last.assignment))
  } by {
    shown_is_found(
      encoding,
      facts,
      rules,
      compiled,
      tables,
      earlier,
      atom.relation,
      instance(atom.terms, last.assignment),
    )
  }

  number = rules.find(last.rule) else 0
  head_is_found(encoding, last.rule, compiled[number], tables, last.assignment)
}

// The registers that stand for an assignment.
spec fn registers_for(assignment: Assignment, compiled: CompiledRule, texts: [[u8]]) -> [u32] {
  range_list(0, compiled.registers.size).map(at => {
    if at >= compiled.variable_count { return compiled.registers[at] }
    u32.of(texts.find(assignment.values.get(at) else []) else 0) else 0
  })
}

proof fn head_is_found(
  encoding: Encoding,
  rule: Rule,
  compiled: CompiledRule,
  tables: [RowSet],
  assignment: Assignment,
) {
  require encoding.fits(tables),
    is_compiled_from(compiled, rule, encoding),
    is_runnable(compiled, tables)
  require is_applied(compiled, contents(tables), contents(tables))
  require every atom in rule.body {
    encoding.has_fact(tables, atom.relation, instance(atom.terms, assignment))
  }

  claim encoding.has_fact(tables, rule.head.relation, instance(rule.head.terms, assignment))

  valuation = Valuation { values: registers_for(assignment, compiled, encoding.texts) }
  values = valuation.values
  prove every at, atom in rule.body {
    contents(tables).meets(compiled.body[at], values)
      and are_numbered(project(compiled.body[at], values), encoding.texts)
      and decode(project(compiled.body[at], values), encoding.texts)
        == instance(atom.terms, assignment)
  } by {
    condition_is_met(encoding, compiled, compiled.body[at], atom, tables, assignment)
  }

  head_is_numbered(encoding, compiled, rule, tables, values)
  head_decodes(encoding, compiled, rule, tables, values, assignment)
}

proof fn head_decodes(
  encoding: Encoding,
  compiled: CompiledRule,
  rule: Rule,
  tables: [RowSet],
  values: [u32],
  assignment: Assignment,
) {
  require is_compiled_from(compiled, rule, encoding),
    is_runnable(compiled, tables),
    fits(compiled, values)
  require every at, atom in rule.body {
    decode(project(compiled.body[at], values), encoding.texts) == instance(atom.terms, assignment)
  }

  claim decode(project(compiled.head, values), encoding.texts)
    == instance(rule.head.terms, assignment)
}

proof fn condition_is_met(
  encoding: Encoding,
  compiled: CompiledRule,
  access: Access,
  atom: Atom,
  tables: [RowSet],
  assignment: Assignment,
) {
  require encoding.fits(tables), compiled.variable_count <= compiled.registers.size
  require is_access_for(access, atom, compiled.variable_count, compiled.registers, encoding)
  require encoding.has_fact(tables, atom.relation, instance(atom.terms, assignment))

  spec cells = project(access, registers_for(assignment, compiled, encoding.texts))
  claim tables[access.table].rows.has(cells), are_numbered(cells, encoding.texts)
  claim decode(cells, encoding.texts) == instance(atom.terms, assignment)

  prove every found in tables[access.table].rows {
    if are_numbered(found, encoding.texts)
        and decode(found, encoding.texts) == instance(atom.terms, assignment) {
      found == cells
    }
  } by {
    prove every column in 0..found.size { found[column] == cells[column] } by {
      prove encoding.texts[found[column]] == value_of(atom.terms[column], assignment)
    }
  }
}
