import ./parser { Document }

fn parse(text: Str) -> Document {
  var document = Document.new()
  document.add(text)
  document
}

test "constants are quoted only where they have to be" {
  expect fact_line("p", ["a_1", "2019", "Ann", "", "é \"x\" \\", "\u{1b}[2J"])
    == `p(a_1, 2019, "Ann", "", "é \"x\" \\", "\u001b[2J").` + "\n"
}

test "any constant reads back as itself" (values: List<Text>) {
  expect parse(fact_line("p", values)).program.facts[0].values == values
}

test "the characters at the ends of Unicode read back too" {
  values: List<Text> = [each("\u{0}", "\u{202e}", "\u{ffff}", "\u{10ff80}", "\u{10ffff}")]
  expect parse(fact_line("p", values)).program.facts[0].values == values
}

test "a rule and a question print as they were written" {
  (rule, question) = ("p(X, \"A b\") :- q(X, _, _), done, r(c).\n", "?- p(a, Who).\n")
  document = parse(rule + question)
  naming = Naming.new(document.program, document.questions[0], [])
  expect rule_line(document.program.rules[0], naming) == rule
  expect question_line(document.questions[0], naming) == question
}
