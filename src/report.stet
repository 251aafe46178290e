// Writes what the command prints. It's passed to `add` in pieces, since it may be very long.
import unicode
import ./definitions/meaning { are_answers }
import ./engine { Answers, Constants, Outcome }
import ./naming { Naming }
import ./printer
import ./rewrite { rewrite }
import ./syntax { Program, Question, Relation }

// Writes a whole program that needs no other file: the facts, the new rules and the new question.
// Its first line has the user's question, since it would give wrong answers to any other.
pub fn write_translation<E>(
  program: Program,
  question: Question,
  arranges: Bool,
  add: fn([u8]) fails E,
) {
  rewritten = rewrite(program, question, arranges)
  naming = Naming.new(program, question, rewritten.goals)
  add(printer.translation_heading(question, naming))
  for fact in program.facts { add(printer.fact_line(fact.name, fact.values)) }
  for rule in rewritten.rules { add(printer.rule_line(rule, naming)) }
  add(printer.question_line(rewritten.question, naming))
}

// Runs both sets of rules, and writes the new rules, the answers and what each set derived.
pub fn write_comparison<E>(
  program: Program,
  question: Question,
  arranges: Bool,
  skips_original: Bool,
  add: fn([u8]) fails E,
) {
  rewritten = rewrite(program, question, arranges)
  constants = Constants.new(program, question)
  after = engine.run(Program { ..program, rules: rewritten.rules }, rewritten.question, constants)
  before: Outcome? = if skips_original { none } else { engine.run(program, question, constants) }
  if before is some(original) and original.answers != after.answers {
    panic("the two sets of rules gave different answers")
  }

  naming = Naming.new(program, question, rewritten.goals)
  add("Rewritten rules:\n")
  for rule in rewritten.rules { add("  {printer.rule_line(rule, naming)}") }
  add("  {printer.question_line(rewritten.question, naming)}")

  agreement = if before is none { "" } else { ", the same from both sets of rules" }
  write_answers(after.answers, constants, proof_only(program), question, agreement, add)

  add("\nFacts derived:\n")
  for line in count_table(program, before, after).lines() { add("  {line}\n") }
}

fn write_answers<E>(
  answers: Answers,
  constants: Constants,
  program: ProofOnly<Program>,
  question: Question,
  remark: Str,
  add: fn([u8]) fails E,
) {
  // Whichever rules ran, only the answers of the user's own may be printed.
  proved require are_answers(answers.rows(constants), program.facts, program.rules, question.atom)

  add("\nAnswers: {answers.size.with_commas()}{remark}\n")
  for at in 0..answers.size {
    add("  {printer.fact_line(question.atom.relation.name, answers.values(at, constants))}")
  }
}

// Has a row for each relation that has rules, which adds up all of that relation's helpers.
fn count_table(program: Program, before: Outcome?, after: Outcome) -> Text {
  var rows: List<List<Text>> = [["relation", "original", "rewritten", "of which demand"]]
  for name in Set.of(program.rules.map(rule => copy rule.head.relation.name)) {
    rows.push(count_row(name, before, after, relation => relation.name == name))
  }

  rows.push(count_row("(total)", before, after, _ => true))
  unicode.format_table(rows, [:left, :right, :right, :right])
}

fn count_row(
  title: Str,
  before: Outcome?,
  after: Outcome,
  includes: fn(Relation) -> Bool,
) -> List<Text> {
  [
    title,
    if before is some(original) { count(original, includes) } else { "not run" },
    count(after, includes),
    count(after, relation => includes(relation) and relation.role is :demand(_)),
  ]
}

fn count(outcome: Outcome, includes: fn(Relation) -> Bool) -> Text {
  var total = 0
  for relation, size in outcome.derived {
    if includes(relation) { total += size }
  }

  total.with_commas()
}
