import random
import tasks
import ./helpers { document_of }
import ./samples

fn atom(name: Str, terms: [Term]) -> Atom { Atom { relation: Relation { name }, terms } }

fn mistake_in(text: Str) -> Text {
  _ = document_of(text) catch e { return "{e.line}:{e.column}: {e.message}" }
  "no mistake"
}

test "facts, rules and questions are told apart" {
  document = document_of("cites(a, 7). % a comment\nold(X) :- cites(_, X), done.\n?- old(Y).")
  expect document.program.facts == [Fact { name: "cites", values: ["a", "7"] }]
  expect document.program.rules == [
    Rule {
      head: atom("old", [:variable(0)]),
      body: [atom("cites", [:variable(1), :variable(0)]), atom("done", [])],
      names: ["X", "_"],
    },
  ]
  expect document.questions == [Question { atom: atom("old", [:variable(0)]), names: ["Y"] }]
}

test "each _ is a variable of its own" {
  expect document_of("?- p(_, _, X, X).").questions[0].atom.terms
    == [:variable(0), :variable(1), :variable(2), :variable(2)]
}

test "quotes hold any text" {
  expect document_of(`p("a", "Gödel, 100% \"sure\"", "\\\u000a", "").`).program.facts[0].values
    == ["a", `Gödel, 100% "sure"`, "\\\n", ""]
}

test "a byte-order mark and CR LF are accepted" {
  expect document_of("\u{feff}p(a).\r\np(b).\r\n").program.facts.size == 2
}

test "comments and line endings never change what's read, or a mistake's line" (seed: u64) {
  source = samples.linked(seed).source()
  lines = source.replace(") :- ", ") :-\n  ").lines()
  remarks: List<Str> = ["", "", " %", `% p(a). "é`]
  endings: List<Str> = ["\n", "\r\n", "\r"]
  var rng = random.new(seed), text = ""
  for line in lines {
    text.add(line + remarks[rng.below(remarks.size)] + endings[rng.below(endings.size)])
  }

  (actual, expected) = (document_of(text), document_of(source))
  expect actual.program == expected.program and actual.questions == expected.questions
  expect mistake_in(text + "new(a b).")
    == "{lines.size + 1}:7: expected a comma or a closing parenthesis"
}

test "a question that stands alone needs no punctuation" {
  var document = document_of("?- p(a, X).")
  text = each("p(a, X)", " ?- p(a,X). ", "% why\rp(a, X)")
  expect document.parse_question(text) == document.questions[0]
  expect document.parse_question("p(a, X). p(b, X)") fails scan.ParseError { column: 10, .. }
  expect document.parse_question("p(a)") fails scan.ParseError { column: 1, .. }
}

test "a mistake is reported where it is" {
  expect mistake_in("p(a) q(b).") == "1:6: expected a period"
  expect mistake_in("p(a b).") == "1:5: expected a comma or a closing parenthesis"
  expect mistake_in("p(a,).") == "1:5: expected a constant or a variable"
  expect mistake_in("P(a).") == "1:1: expected a relation, whose name begins with a small letter"
  expect mistake_in("p(\"a).{each("\n", "\r")}p(\"b\").") == "1:3: this quote is never closed"
  expect mistake_in(`p("\x").`) == `1:4: expected \", \\ or \u and four hex digits`
  expect mistake_in("p(a).\n p(a, b).") == "2:2: p had 1 argument earlier, but has 2 here"
  expect mistake_in("p(X).") == "1:1: no condition gives the variable X a value"
  expect mistake_in("p(X, Y) :- q(X).") == "1:1: no condition gives the variable Y a value"
  expect mistake_in("p(_) :- q(_).") == "1:1: no condition gives the variable _ a value"
  expect mistake_in("p :- not q.") == "1:6: negation isn't supported"
  expect mistake_in(`p :- \+ q.`) == "1:6: negation isn't supported"
  expect mistake_in("?- p, q.")
    == "1:5: a question has one condition, so write a rule that joins these"
}

test "damaged input is read or refused, and never hangs" (position: u16, new_byte: u8?) {
  var input = copy `p(a, "é\"\u0041"). % c`.bytes
  input.extend("\nq(X) :- p(X, _), r.\n?- q(Y).")
  index = Int(position) % input.size
  if new_byte is some(byte) { input[index] = byte } else { input.truncate(index) }
  _ = tasks.isolated(
    limits: tasks.Limits { cpu: :total(1s), memory: 1 << 28 },
    () => mistake_in(input.utf8_lossy()),
  )
}
