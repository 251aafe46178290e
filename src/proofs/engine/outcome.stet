// Why the answers and counts that are read from the finished tables are right. None of this runs.
part of engine

spec fn Answers.row(self, position: Int) -> [u32] {
  (from, to) = (position * @width, (position + 1) * @width)
  if 0 <= from <= to <= @cells.size { @cells[from..to] } else { [] }
}

// The text of each answer's values.
pub spec fn Answers.rows(self, constants: Constants) -> [[[u8]]] {
  range_list(0, @size).map(position => decode(@row(position), constants.texts()))
}

// The row has the terms' constants, and equal values where a variable is repeated.
spec fn has_shape(row: [[u8]], terms: [Term]) -> Bool {
  row.size == terms.size and every column, term in terms {
    match term {
      :constant(text) => row[column] == text
      :variable(_) => every other in 0..column { terms[other] != term or row[other] == row[column] }
    }
  }
}

proof fn shape_is_instance(row: [[u8]], terms: [Term]) {
  claim has_shape(row, terms) == is_instance_of(row, terms)

  values = range_list(0, 1 << 57).map(number => {
    row.get(terms.find_where(term => term is :variable(each) and each == number) else 0) else []
  })

  assignment = Assignment { values }
  if has_shape(row, terms) {
    prove every column in 0..terms.size { value_of(terms[column], assignment) == row[column] }
    prove instance(terms, assignment) == row
  }
}

proof fn decoding_is_exact(one: [u32], other: [u32], texts: [[u8]]) {
  require texts.all_distinct(text => text), are_numbered(one, texts), are_numbered(other, texts)
  claim (decode(one, texts) == decode(other, texts)) == (one == other)
}

// `found` has the position of each of the table's rows that has the terms' shape, once.
spec fn are_matches(found: [u32], rows: [[u32]], terms: [Term], texts: [[u8]]) -> Bool {
  found.all_distinct(at => at)
    and (every at in found { at < rows.size and has_shape(decode(rows[at], texts), terms) })
    and every at, row in rows {
      if has_shape(decode(row, texts), terms) {
        any each in found { each == at }
      }
    }
}

proof fn order_is_ignored(
  before: [u32],
  after: [u32],
  rows: [[u32]],
  terms: [Term],
  texts: [[u8]],
) {
  require are_matches(before, rows, terms, texts), is_permutation(before, after)
  claim are_matches(after, rows, terms, texts)
}

spec fn rows_at(positions: [u32], rows: [[u32]]) -> [[u32]] {
  positions.map(at => rows.get(at) else [])
}

proof fn answers_have_rows(answers: Answers, rows: [[u32]], constants: Constants) {
  require is_flattened(answers.cells, rows, answers.width), answers.size == rows.size
  claim answers.rows(constants) == rows.map(cells => decode(cells, constants.texts()))
}

// The rows are the facts in the tables that match the atom, each once.
spec fn Encoding.has_as_matches(self, tables: [RowSet], atom: Atom, rows: [[[u8]]]) -> Bool {
  rows.all_distinct(row => row) and every row: Row {
    rows.has(row.values)
      == (@has_fact(tables, atom.relation, row.values) and has_shape(row.values, atom.terms))
  }
}

spec fn Encoding.numbers_all(self, tables: [RowSet]) -> Bool {
  @fits(tables) and every table in tables {
    every cells in table.rows { are_numbered(cells, @texts) }
  }
}

proof fn matches_are_decoded(
  encoding: Encoding,
  tables: [RowSet],
  table: Int,
  atom: Atom,
  found: [u32],
) {
  require encoding.numbers_all(tables),
    0 <= table < tables.size,
    encoding.relations[table] == atom.relation
  require are_matches(found, tables[table].rows, atom.terms, encoding.texts)

  spec rows = rows_at(found, tables[table].rows).map(cells => decode(cells, encoding.texts))
  claim encoding.has_as_matches(tables, atom, rows)

  stored = tables[table].rows
  prove every at in 0..found.size { rows[at] == decode(stored[found[at]], encoding.texts) }
  prove every at in 0..found.size {
    every other in 0..at { rows[at] != rows[other] }
  } by {
    decoding_is_exact(stored[found[at]], stored[found[other]], encoding.texts)
  }
}

proof fn matches_are_answers(
  encoding: Encoding,
  tables: [RowSet],
  facts: [Fact],
  rules: [Rule],
  atom: Atom,
  rows: [[[u8]]],
) {
  require encoding.has_consequences(tables, facts, rules),
    encoding.has_as_matches(tables, atom, rows)
  claim are_answers(rows, facts, rules, atom)

  prove every row: Row {
    rows.has(row.values)
      == (follows(facts, rules, atom.relation, row.values)
        and is_instance_of(row.values, atom.terms))
  } by {
    shape_is_instance(row.values, atom.terms)
  }
}

// A table begins with its given rows, so the rest are the derived ones.
proof fn growth_is_derived(
  encoding: Encoding,
  facts: [Fact],
  rules: [Rule],
  given: [RowSet],
  tables: [RowSet],
  table: Int,
) {
  require encoding.has_given(given, facts), encoding.has_consequences(tables, facts, rules)
  require grows(given, tables), 0 <= table < tables.size
  claim is_derived_count(
    tables[table].size - given[table].size,
    facts,
    rules,
    encoding.relations[table],
  )

  (stored, first, relation) = (tables[table].rows, given[table].size, encoding.relations[table])
  rows = Rows { items: stored[first..].map(cells => decode(cells, encoding.texts)) }
  prove every at in 0..stored.size {
    every other in 0..at {
      decode(stored[at], encoding.texts) != decode(stored[other], encoding.texts)
    }
  } by {
    decoding_is_exact(stored[at], stored[other], encoding.texts)
  }

  prove every row: Row {
    rows.items.has(row.values)
      == (follows(facts, rules, relation, row.values) and not is_given(facts, relation, row.values))
  }
}
