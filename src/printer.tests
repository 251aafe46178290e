import ./helpers { document_of }

test "constants are quoted only where they have to be" {
  expect fact_line("p", ["a_1", "2019", "Ann", "", "é \"x\" \\", "\u{1b}[2J"])
    == `p(a_1, 2019, "Ann", "", "é \"x\" \\", "\u001b[2J").` + "\n"
}

test "any constant reads back as itself" (values: List<Text>) {
  expect document_of(fact_line("p", values)).program.facts[0].values == values
}

test "the characters at the ends of Unicode read back too" {
  values: List<Text> = [each("\u{0}", "\u{202e}", "\u{ffff}", "\u{10ff80}", "\u{10ffff}")]
  expect document_of(fact_line("p", values)).program.facts[0].values == values
}

test "every character reads back, and none that a terminal would act on is printed" {
  set_time_limit(120s)
  for first in 0..0x11_0000 by 0x1000 {
    var text = ""
    for code in first..first + 0x1000 {
      if Char.of(u32(code)) is some(char) { text.push_char(char) }
    }

    line = fact_line("p", [text])
    expect document_of(line).program.facts[0].values == [text]
    expect not line.trim_suffix("\n").chars.any(char => char.is_unsafe_to_print())
  }
}

// Quotes are left off by the first character and the rest, so this tries each ASCII one as both.
test "every constant of one or two ASCII characters reads back" {
  for first in 0..128 {
    values =
      List.filled_by(128, second => "{Char(u8(first))}{Char(u8(second))}") + ["{Char(u8(first))}"]
    expect document_of(fact_line("p", values)).program.facts[0].values == values
  }
}

test "a character above U+FFFF would be escaped as a pair that the parser reads" {
  expect unicode_escapes('😀') == `\ud83d\ude00`
  expect document_of(`p("\ud83d\ude00").`).program.facts[0].values == ["😀"]
}

test "a rule and a question print as they were written" {
  (rule, question) = ("p(X, \"A b\") :- q(X, _, _), done, r(c).\n", "?- p(a, Who).\n")
  document = document_of(rule + question)
  naming = Naming.new(document.program, document.questions[0], [])
  expect rule_line(document.program.rules[0], naming) == rule
  expect question_line(document.questions[0], naming) == question
}
