// Writes what the command prints. It's passed to `add` in pieces, since it may be very long.
import ./naming { Naming }
import ./printer
import ./rewrite { rewrite }
import ./syntax { Program, Question }

// Writes a whole program that needs no other file: the facts, the new rules and the new question.
pub fn write_translation<E>(program: Program, question: Question, add: fn([u8]) fails E) {
  rewritten = rewrite(program, question)
  naming = Naming.new(program, question, rewritten.goals)
  for fact in program.facts { add(printer.fact_line(fact.name, fact.values)) }
  for rule in rewritten.rules { add(printer.rule_line(rule, naming)) }
  add(printer.question_line(rewritten.question, naming))
}
