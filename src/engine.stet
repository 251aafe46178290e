// Runs a set of rules bottom-up, until nothing new follows, and then answers a question.
import ./joins { Access, CompiledRule, Indexes, Plan }
import ./rows { RowSet }
import ./syntax { Atom, Program, Question, Relation, Rule, Term }

// Numbers the constants in their sorted order. Runs that share this can compare their answers.
pub type Constants { numbers: Map<Text, u32> }

pub fn Constants.new(program: Program, question: Question) -> Constants {
  var found = Set<Text>(), terms = copy question.atom.terms
  for fact in program.facts { found.extend(fact.values) }
  for rule in program.rules {
    terms.extend(rule.head.terms + rule.body.flat_map(atom => atom.terms))
  }

  for term in terms {
    if term is :constant(text) { found.add(text) }
  }

  var numbers = Map<Text, u32>()
  for number, text in found.keys().sorted() { numbers[text] = u32(number) }
  Constants { numbers }
}

// The facts that match a question, sorted, with their values end to end.
pub type Answers { pub readonly size: Size, width: Size, cells: List<u32> }

pub fn Answers.values(self, position: Int, constants: Constants) -> List<Text> {
  row = @cells[position * @width..(position + 1) * @width]
  row.map(number => copy constants.numbers.key_at(number))
}

// `derived` counts the facts that weren't given, for each relation that has rules.
pub data Outcome { answers: Answers, derived: Map<Relation, Int> }

pub fn run(program: Program, question: Question, constants: Constants) -> Outcome {
  var database = Database {}
  for fact in program.facts {
    table = database.table_for(Relation { name: fact.name }, fact.values.size)
    database.tables[table].add(fact.values.map(value => constants.numbers[value]))
  }

  rules = program.rules.map(rule => database.compile(rule, constants))
  given = database.tables.map(table => table.size)
  database.saturate(rules)

  var derived = Map<Relation, Int>()
  for rule in rules {
    table = rule.head.table
    derived[database.positions.key_at(table)] = database.tables[table].size - given[table]
  }

  Outcome { answers: database.answer(question, constants), derived }
}

type Database { positions: Map<Relation, Size> = Map(), tables: List<RowSet> = [] }

fn Database.table_for(edit self, relation: Relation, width: Size) -> Size {
  position = @positions.get_or_insert(relation, @tables.size)
  if position == @tables.size { @tables.push(RowSet.new(width)) }
  position
}

fn Database.compile(edit self, rule: Rule, constants: Constants) -> CompiledRule {
  var registers = List.filled(rule.names.size, u32(0))
  head = @compile_atom(rule.head, constants, edit registers)
  body = rule.body.map(atom => @compile_atom(atom, constants, edit registers))
  CompiledRule { head, body, registers, variable_count: rule.names.size }
}

fn Database.compile_atom(
  edit self,
  atom: Atom,
  constants: Constants,
  edit registers: List<u32>,
) -> Access {
  var access = Access { table: @table_for(atom.relation, atom.terms.size), registers: [] }
  for term in atom.terms {
    match term {
      :variable(number) => access.registers.push(number)
      :constant(text) => {
        access.registers.push(registers.size)
        registers.push(constants.numbers[text])
      }
    }
  }

  access
}

// A condition of a rule, which has to be tried whenever its table gains rows.
type Reader { rule: Size, condition: Size, plan: Plan? = none }

// Semi-naive evaluation, a table at a time. A row is *settled* once the rules that read its table
// have been tried on it. So each combination of rows is tried when the last of them is settled.
fn Database.saturate(edit self, rules: [CompiledRule]) {
  var readers = List.filled(@tables.size, List<Reader>())
  for number, rule in rules {
    for condition, access in rule.body {
      readers[access.table].push(Reader { rule: number, condition })
    }

    if rule.body.is_empty() {
      @tables[rule.head.table].add(rule.head.registers.map(register => rule.registers[register]))
    }
  }

  var settled = List.filled(@tables.size, Size(0)), indexes = Indexes.new()

  // A table is in the queue just when it has rows that aren't settled.
  var queue = Deque<Size>()
  for table, rows in @tables {
    if rows.size > 0 { queue.push_back(table) }
  }

  while queue.pop_front() is some(table) {
    first_new = settled[table]
    settled[table] = @tables[table].size
    for edit reader in readers[table] {
      rule = rules[reader.rule]
      if rule.body.any(access => settled[access.table] == 0) { continue }

      head = rule.head.table
      was_queued = @tables[head].size > settled[head]
      if reader.plan?.is_stale(settled) else true {
        reader.plan = Plan.new(rule, reader.condition, settled, @tables, edit indexes)
      }

      if reader.plan is some(plan) {
        plan.apply(rule, first_new, settled, edit @tables, edit indexes)
      }

      if not was_queued and @tables[head].size > settled[head] { queue.push_back(head) }
    }
  }
}

fn Database.answer(self, question: Question, constants: Constants) -> Answers {
  terms = question.atom.terms
  position = @positions.get(question.atom.relation)
    else return Answers { size: 0, width: terms.size, cells: [] }
  table = @tables[position]

  var found = List<u32>()
  for at in 0..table.size {
    if is_instance(table.row(at), terms, constants) { found.push(u32(at)) }
  }

  // The sort is stable, so this orders the rows by their first column, then their second, and so
  // on.
  for column in reverse 0..terms.size { found.sort_by_int(at => table.row(at)[column]) }
  var cells = List<u32>()
  for at in found { cells.extend(table.row(at)) }
  Answers { size: found.size, width: terms.size, cells }
}

// Returns whether the row has the terms' constants, and equal values where a variable is repeated.
fn is_instance(row: [u32], terms: [Term], constants: Constants) -> Bool {
  for column, term in terms {
    wanted = match term {
      :constant(text) => constants.numbers[text]
      :variable(_) => row[terms[..column].find(term) else column]
    }

    if row[column] != wanted { return false }
  }

  true
}
