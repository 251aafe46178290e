// Runs a set of rules bottom-up, until nothing new follows, and then answers a question.
//
// Constants become numbers, and each relation becomes a table of rows (rows.stet). Each round takes
// one table's new rows, and applies every rule that reads that table. The condition that reads the
// new rows is the *trigger*, and a *join* looks up the rule's other conditions for each of them.
//
// That alone gives the right answers and counts. The rest only saves work, in this order:
// 1. Before the first round, *splitting* gives rules of their own to the conditions that only have
//    to hold somehow, so that no join goes through each way to meet them (splitting.stet).
// 2. A round's new rows are a *batch*. If many rules read it, each is given only the rows that it
//    might use (joins/batches.stet).
// 3. A *plan* puts the other conditions in order (joins/plans.stet). It chooses by *trials*, which
//    are a sample of the trigger's rows that's taken through the steps so far (joins/trials.stet).
// 4. If more trials show that the plan would be costly, the join takes another *route*, and walks
//    through all of the rule's rows from one end (joins/routes.stet).
// 5. As the plan runs (joins/running.stet), a step that may be reached twice with the same values
//    remembers its *visits*, and goes on from each only once (joins/visits.stet).
// 6. If a step supplies the last value that the head lacks, the rest of the head is a row with a
//    *gap*. The head's table remembers which values fill it, so the step skips those (gaps.stet).
//
// `CompiledRule.apply`, in joins.stet, takes one rule through 2 to 6.
import ./definitions/meaning {
  Assignment, Derivation, Inference, Row, Rows, are_answers, concludes, follows, instance,
  is_derived_count, is_given, is_instance_of, is_shown, is_valid, value_of,
}
import ./joins { Access, Batch, CompiledRule, Indexes, indexes_still_fit }
import ./proofs/derivations { given_follows, rule_applies }
import ./proofs/engine/promises {
  Model, Valuation, adds_consequences, are_counts_of, conclusion_is_added, contents, first_rows,
  fits, gains, grows, is_applied, is_applied_to, is_runnable, project,
}
import ./rows { RowSet, is_flattened, row_is_appended }
import ./splitting { split_rules }
import ./syntax { Atom, Fact, Program, Question, Relation, Rule, Term }

part proofs/engine/consequences
part proofs/engine/encoding
part proofs/engine/outcome
part proofs/engine/saturation

// Numbers the constants in their sorted order. Runs that share this can compare their answers.
pub type Constants { numbers: Map<Text, u32> }
  claim every at in 0..@numbers.size { @numbers.value_at(at) == at }

pub fn Constants.new(program: Program, question: Question) -> Constants {
  var found = Set<Text>(), terms = copy question.atom.terms
  for fact in program.facts { found.extend(fact.values) }
  for rule in program.rules {
    terms.extend(rule.head.terms + rule.body.flat_map(atom => atom.terms))
  }

  for term in terms {
    if term is :constant(text) { found.add(text) }
  }

  var numbers = Map<Text, u32>()
  sorted = found.keys().sorted()
  proof permutation_distinct(found.keys(), sorted, text => text)
  for number, text in sorted {
    invariant numbers.keys() == sorted[..number],
      every at in 0..numbers.size { numbers.value_at(at) == at }

    numbers[text] = u32(number)
  }

  Constants { numbers }
}

inline fn Constants.number_of(self, text: Str) -> u32 {
  claim result < @texts().size, @texts()[result] == text

  @numbers[text]
}

// The facts that match a question, sorted, with their values end to end.
pub type Answers { pub readonly size: Size, width: Size, cells: List<u32> }

pub fn Answers.values(self, position: Int, constants: Constants) -> List<Text> {
  claim if 0 <= position < @size { result == @rows(constants)[position] }

  row = @cells[position * @width..(position + 1) * @width]
  row.map(number => copy constants.numbers.key_at(number))
}

// `derived` counts the facts that weren't given, for each relation that has rules.
pub data Outcome { answers: Answers, derived: Map<Relation, Int> }

pub fn run(program: Program, question: Question, constants: Constants) -> Outcome {
  require question.atom.relation.role is not :partial(_)
  claim terminates

  // The answers are all that follows and matches the question, each once, and nothing else.
  claim are_answers(result.answers.rows(constants), program.facts, program.rules, question.atom)

  // Each fact that a relation's rules derive counts once.
  claim every rule in program.rules { result.derived.has(rule.head.relation) }
  claim every relation, count in result.derived {
    is_derived_count(count, program.facts, program.rules, relation)
  }

  var outcome = run_as_written(program.facts, split_rules(program), question, constants)
  outcome.derived.retain((relation, _) => relation.role is not :partial(_))
  outcome
}

fn run_as_written(
  facts: [Fact],
  rules: [Rule],
  question: Question,
  constants: Constants,
) -> Outcome {
  claim are_answers(result.answers.rows(constants), facts, rules, question.atom)
  claim every rule in rules { result.derived.has(rule.head.relation) }
  claim every relation, count in result.derived { is_derived_count(count, facts, rules, relation) }

  var database = Database.of(facts, constants)
  spec loaded = database
  compiled = database.compile_all(rules, constants)
  proof still_given(loaded, database, facts, constants)

  spec before = database.tables
  given = database.tables.map(table => table.size)
  database.saturate(compiled)
  proof saturation_finds_consequences(
    database.encoding(constants),
    facts,
    rules,
    compiled,
    before,
    database.tables,
  )

  var derived = Map<Relation, Int>()
  for at, rule in compiled {
    invariant every done in rules[..at] { derived.has(done.head.relation) }

    table = rule.head.table
    proof growth_is_derived(
      database.encoding(constants),
      facts,
      rules,
      before,
      database.tables,
      table,
    )
    derived[database.positions.key_at(table)] = database.tables[table].size - given[table]
  }

  answers = database.answer(question, constants)
  proof matches_are_answers(
    database.encoding(constants),
    database.tables,
    facts,
    rules,
    question.atom,
    answers.rows(constants),
  )
  Outcome { answers, derived }
}

type Database { positions: Map<Relation, Size> = Map(), tables: List<RowSet> = [] }
  claim @positions.size == @tables.size
  claim every at in 0..@positions.size { @positions.value_at(at) == at }

fn Database.of(facts: [Fact], constants: Constants) -> Database {
  claim result.encoding(constants).has_given(result.tables, facts)

  var database = Database {}
  for at, fact in facts {
    invariant database.encoding(constants).has_given(database.tables, facts[..at])

    spec earlier = database
    table = database.table_for(Relation { name: fact.name }, fact.values.size)
    proof still_given(earlier, database, facts[..at], constants)
    spec before = database.tables
    row = fact.values.map(value => constants.number_of(value))
    database.tables[table].add(row)
    proof fact_is_added(
      database.encoding(constants),
      facts[..=at],
      table,
      row,
      before,
      database.tables,
    )
  }

  database
}

fn Database.table_for(edit self, relation: Relation, width: Size) -> Size {
  claim @extends(old self), result < @tables.size
  claim @positions.keys()[result] == relation, @tables[result].width == width

  position = @positions.get_or_insert(relation, @tables.size)
  if position == @tables.size { @tables.push(RowSet.new(width)) }
  if @tables[position].width != width { panic("a relation has two numbers of arguments") }
  position
}

fn Database.compile_all(edit self, rules: [Rule], constants: Constants) -> List<CompiledRule> {
  claim @extends(old self), are_runnable(result, @tables)
  claim are_compiled_from(result, rules, @encoding(constants))

  var compiled = List<CompiledRule>()
  for rule in rules { compiled.push(@compile(rule, constants)) }

  compiled
}

fn Database.compile(edit self, rule: Rule, constants: Constants) -> CompiledRule {
  require rule.is_safe()
  claim @extends(old self), is_runnable(result, @tables)
  claim is_compiled_from(result, rule, @encoding(constants))

  variable_count = rule.names.size
  var registers = List.filled(variable_count, u32(0)), body = List<Access>()
  head = @compile_atom(rule.head, proof_only(variable_count), constants, edit registers)
  for at, atom in rule.body {
    invariant @extends(old self), body.size == at, variable_count <= registers.size
    invariant has_width_of(head, @tables), every access in body { has_width_of(access, @tables) }
    invariant is_access_for(head, rule.head, variable_count, registers, @encoding(constants))
    invariant every done, access in body {
      is_access_for(access, rule.body[done], variable_count, registers, @encoding(constants))
    }

    body.push(@compile_atom(atom, proof_only(variable_count), constants, edit registers))
  }

  CompiledRule { head, body, registers, variable_count }
}

fn Database.compile_atom(
  edit self,
  atom: Atom,
  variable_count: ProofOnly<Size>,
  constants: Constants,
  edit registers: List<u32>,
) -> Access {
  proved require variable_count <= registers.size
  proved require every term in atom.terms {
    if term is :variable(number) { number < variable_count }
  }

  claim @extends(old self), (old registers).is_prefix_of(registers), has_width_of(result, @tables)
  claim is_access_for(result, atom, variable_count, registers, @encoding(constants))

  table = @table_for(atom.relation, atom.terms.size)
  var access = Access { table, registers: [] }
  for term in atom.terms {
    match term {
      :variable(number) => access.registers.push(number)
      :constant(text) => {
        access.registers.push(registers.size)
        registers.push(constants.number_of(text))
      }
    }
  }

  access
}

// A condition of a rule, which has to be tried whenever its table gains rows.
type Reader { rule: Size, condition: Size }

// Semi-naive evaluation, a table at a time. A row is *settled* once the rules that read its table
// have been tried on it. So each combination of rows is tried when the last of them is settled.
fn Database.saturate(edit self, rules: [CompiledRule]) {
  proved require are_runnable(rules, @tables)
  claim terminates
  claim identical(@positions, old @positions)
  claim are_applied(rules, contents(@tables), contents(@tables))
  claim are_forced(rules, old @tables, @tables)

  add_unconditional(rules, edit @tables)
  readers = readers_by_table(rules, @tables.size)
  var settled = List.filled(@tables.size, Size(0)), indexes = Indexes.new()

  // A table is in the queue just when it has rows that aren't settled.
  var queue = Deque<Size>()
  for table, rows in @tables {
    invariant queue.items().all_distinct(each => each)
    invariant every each: Size {
      queue.items().has(each) == (each < table and @tables[each].size > 0)
    }

    if rows.size > 0 { queue.push_back(table) }
  }

  proof nothing_else_applies(rules, @tables, settled)
  while not queue.is_empty() {
    decreases room_left(settled)
    invariant lists_unsettled(queue.items(), @tables, settled), indexes.are_of(@tables, settled)

    // Nothing has been added that the rules don't force.
    invariant are_forced(rules, old @tables, @tables)

    // Settled rows conclude nothing new.
    invariant are_applied(rules, first_rows(@tables, settled), contents(@tables))

    spec earlier = settled
    spec before = @tables
    table = queue.pop_front() else panic("a table is queued")
    first_new = settled[table]
    settled[table] = @tables[table].size
    proof room_is_used(earlier, settled, table, @tables)
    proof indexes_still_fit(indexes, @tables, @tables, earlier, settled)
    run_readers(
      readers[table],
      rules,
      table,
      first_new,
      settled,
      edit @tables,
      edit indexes,
      edit queue,
    )
    proof new_combinations_are_tried(
      rules,
      readers[table],
      table,
      earlier,
      settled,
      before,
      @tables,
    )
  }

  proof all_are_settled(@tables, settled)
}

// Adds the head of each rule that has no conditions, as the question's own demand hasn't.
fn add_unconditional(rules: [CompiledRule], edit tables: List<RowSet>) {
  proved require are_runnable(rules, tables)
  claim are_forced(rules, old tables, tables)
  claim every rule in rules {
    if rule.body.is_empty() { contents(tables).meets(rule.head, rule.registers) }
  }

  for at, rule in rules {
    invariant are_forced(rules, old tables, tables)
    invariant every done in rules[..at] {
      if done.body.is_empty() { contents(tables).meets(done.head, done.registers) }
    }

    if not rule.body.is_empty() { continue }
    spec before = tables
    row = rule.head.registers.map(register => rule.registers[register])
    prove row == project(rule.head, rule.registers)
    tables[rule.head.table].add(row)
    proof conclusion_is_added(rule, rule.registers, before, tables)
    proof still_forced(rules, rule, old tables, before, tables)
  }
}

fn readers_by_table(rules: [CompiledRule], table_count: Size) -> List<List<Reader>> {
  claim result.size == table_count
  claim every table in 0..table_count { are_readers_of(result[table], table, rules) }

  var readers = List.filled(table_count, List<Reader>())
  for number, rule in rules {
    for condition, access in rule.body {
      invariant every done in 0..condition {
        rule.body[done].table < table_count
          and has_reader(readers[rule.body[done].table], number, done)
      }

      readers[access.table].push(Reader { rule: number, condition })
    }
  }

  readers
}

// Tries the table's readers on its rows from `first_new` on, and queues each table that gains rows.
fn run_readers(
  readers: [Reader],
  rules: [CompiledRule],
  table: Size,
  first_new: Size,
  settled: [Size],
  edit tables: List<RowSet>,
  edit indexes: Indexes,
  edit queue: Deque<Size>,
) {
  proved require are_runnable(rules, tables), are_readers_of(readers, table, rules)
  proved require table < settled.size, first_new <= settled[table]
  proved require lists_unsettled(queue.items(), tables, settled), indexes.are_of(tables, settled)
  claim are_forced(rules, old tables, tables)
  claim lists_unsettled(queue.items(), tables, settled), indexes.are_of(tables, settled)
  claim every reader in readers {
    reader.is_done(rules, first_new, first_rows(old tables, settled), contents(tables))
  }

  // A rule that has been applied to all of the settled rows needs no turn for its other conditions.
  var finished: Size? = none
  var batch = Batch.new(
    table,
    first_new,
    settled[table],
    readers.size,
    proof_only(tables[table].rows[..settled[table]]),
  )
  for at in 0..readers.size {
    invariant every reader in readers[..at] {
      reader.is_done(rules, first_new, first_rows(old tables, settled), contents(tables))
    }

    invariant if finished is some(number) {
      number < rules.size
        and is_applied(rules[number], first_rows(old tables, settled), contents(tables))
    }

    if finished == readers[at].rule { continue }
    spec before = tables
    rule = rules[readers[at].rule]
    head = rule.head.table
    was_queued = tables[head].size > settled[head]
    proof growth_keeps_rows(old tables, tables, settled)
    if rule.apply(readers[at].condition, edit batch, settled, edit tables, edit indexes) {
      finished = readers[at].rule
    }

    proof growth_keeps_rows(before, tables, settled)
    if not was_queued and tables[head].size > settled[head] { queue.push_back(head) }
  }
}

fn Database.answer(self, question: Question, constants: Constants) -> Answers {
  proved require @encoding(constants).numbers_all(@tables)
  claim @encoding(constants).has_as_matches(@tables, question.atom, result.rows(constants))

  terms = question.atom.terms
  position = @positions.get(question.atom.relation)
    else return Answers { size: 0, width: terms.size, cells: [] }
  table = @tables[position]
  if table.width != terms.size { panic("a relation has two numbers of arguments") }

  var found = List<u32>()
  for at in 0..table.size {
    invariant are_matches(found, table.rows[..at], terms, constants.texts())

    if is_instance(table.row(at), terms, constants) { found.push(u32(at)) }
  }

  // The sort is stable, so this orders the rows by their first column, then their second, and so
  // on.
  for column in reverse 0..terms.size {
    invariant are_matches(found, table.rows, terms, constants.texts())

    spec before = found
    found.sort_by_int(at => table.row(at)[column])
    proof order_is_ignored(before, found, table.rows, terms, constants.texts())
  }

  var cells = List<u32>()
  for done, at in found {
    invariant is_flattened(cells, rows_at(found[..done], table.rows), terms.size)

    proof row_is_appended(cells, rows_at(found[..done], table.rows), terms.size, table.rows[at])
    prove rows_at(found[..=done], table.rows)
      == rows_at(found[..done], table.rows) + [table.rows[at]]
    cells.extend(table.row(at))
  }

  answers = Answers { size: found.size, width: terms.size, cells }
  proof answers_have_rows(answers, rows_at(found, table.rows), constants)
  proof matches_are_decoded(@encoding(constants), @tables, position, question.atom, found)
  answers
}

// Returns whether the row has the terms' constants, and equal values where a variable is repeated.
fn is_instance(row: [u32], terms: [Term], constants: Constants) -> Bool {
  proved require row.size == terms.size, are_numbered(row, constants.texts())
  claim result == has_shape(decode(row, constants.texts()), terms)

  for column, term in terms {
    wanted = match term {
      :constant(text) => constants.number_of(text)
      :variable(_) => row[terms[..column].find(term) else column]
    }

    if row[column] != wanted { return false }
  }

  true
}
