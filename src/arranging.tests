import ./model { Clause }
import ./parser { Document }
import ./report

// Returns the rules of the arranged translation that begin with a demand.
fn arranged_lines(text: Str) -> List<Text> {
  var document = Document.new(), output = List<u8>()
  document.add(text)
  report.write_translation(
    document.program,
    document.questions[0],
    arranges: true,
    piece => output.extend(piece),
  )
  output.utf8_lossy().lines().filter(line => line.contains(" :- demand_")).map(line => copy line)
}

// Returns the conditions of a rule for `p`, as they're printed after its demand. Only p and d have
// rules.
fn order_of(rule: Str, question: Str) -> Text {
  line = arranged_lines("d(X, Y) :- e(X, Y). {rule}. ?- {question}.")
      .first_where(each => each.starts_with("p_"))
    else panic("p has a rule")
  Clause.from_source(line).body[1..].map(each => each.source()).join(", ")
}

test "first comes a condition that asks for the rule's own demand" {
  expect order_of("p(X, Y) :- e(X, Z), p(X, W), e(W, Y)", "p(a, Y)")
    == "p_bf(X, W), e(X, Z), e(W, Y)"
  expect order_of("p(X, Y) :- e(X, Z), p(Z, Y)", "p(X, Y)") == "p_ff(Z, Y), e(X, Z)"

  // It has to have the same variables in the same places, and still the same pattern.
  expect order_of("p(X, Y) :- p(Y, X), e(X, Y)", "p(a, b)") == "e(X, Y), p_bb(Y, X)"
  expect order_of("p(X, Y) :- p(X, Y), p(X, Y), e(X, Y)", "p(a, Y)")
    == "p_bf(X, Y), e(X, Y), p_bb(X, Y)"

  // A constant isn't known, so it doesn't make the same pattern.
  expect order_of("p(a, Y) :- p(a, Z), e(Z, Y)", "p(a, Y)") == "e(Z, Y), p_fb(a, Z)"
}

test "then one that has a known variable, or none at all" {
  expect order_of("p(X) :- m(Y), d(X, Y)", "p(a)") == "d_bf(X, Y), m(Y)"
  expect order_of("p(X) :- m(X), d(a, b)", "p(X)") == "d_ff(a, b), m(X)"
  expect order_of("p(a) :- e(a, Y), z", "p(a)") == "z, e(a, Y)"
}

test "then one whose relation has no rules" {
  expect order_of("p(X) :- d(X, X), t(X, Y, Z)", "p(a)") == "t(X, Y, Z), d_bb(X, X)"
}

test "then the one with the fewest different variables that aren't known" {
  expect order_of("p(X) :- t(X, Y, Z), t(X, W, W)", "p(a)") == "t(X, W, W), t(X, Y, Z)"
  expect order_of("p(X) :- t(X, _, _), t(X, W, b)", "p(a)") == "t(X, W, b), t(X, _, _)"
}

test "and then the one that's written first" {
  expect order_of("p(X) :- f(X, Y), e(X, Z), f(X, W)", "p(a)") == "f(X, Y), e(X, Z), f(X, W)"
}
