import ./helpers { parse }
import ./model { Clause }

// Returns the rules of the arranged translation that begin with a demand.
fn arranged_lines(text: Str) -> List<Text> {
  translation = parse(text).translation(arranges: true)
  translation.lines().filter(line => line.contains(" :- demand_")).map(line => copy line)
}

// Returns the conditions of a rule for `p`, as they're printed after its demand. Only p and d have
// rules.
fn order_of(rule: Str, question: Str) -> Text {
  line = arranged_lines("d(X, Y) :- e(X, Y). {rule}. ?- {question}.")
      .first_where(each => each.starts_with("p_"))
    else panic("p has a rule")
  Clause.from_source(line).body[1..].map(each => each.source()).join(", ")
}

test "the first preference is for a condition that asks for the rule's own demand" {
  expect order_of("p(X, Y) :- e(X, Z), p(X, W), e(W, Y)", "p(a, Y)")
    == "p_bf(X, W), e(X, Z), e(W, Y)"
  expect order_of("p(X, Y) :- e(X, Z), p(Z, Y)", "p(X, Y)") == "p_ff(Z, Y), e(X, Z)"

  // It has to have the same variables in the same places, and still the same pattern.
  expect order_of("p(X, Y) :- p(Y, X), e(X, Y)", "p(a, b)") == "e(X, Y), p_bb(Y, X)"
  expect order_of("p(X, Y) :- p(X, Y), p(X, Y), e(X, Y)", "p(a, Y)")
    == "p_bf(X, Y), e(X, Y), p_bb(X, Y)"

  // A constant isn't known, so it doesn't make the same pattern.
  expect order_of("p(a, Y) :- p(a, Z), e(Z, Y)", "p(a, Y)") == "e(Z, Y), p_fb(a, Z)"
}

test "the second preference is for a condition that has a known variable, or none at all" {
  expect order_of("p(X) :- m(Y), d(X, Y)", "p(a)") == "d_bf(X, Y), m(Y)"
  expect order_of("p(X) :- m(X), d(a, b)", "p(X)") == "d_ff(a, b), m(X)"
  expect order_of("p(a) :- e(a, Y), z", "p(a)") == "z, e(a, Y)"
}

test "the third preference is for a condition whose relation has no rules" {
  expect order_of("p(X) :- d(X, X), t(X, Y, Z)", "p(a)") == "t(X, Y, Z), d_bb(X, X)"
}

test "the fourth preference is for the fewest different variables that aren't known" {
  expect order_of("p(X) :- t(X, Y, Z), t(X, W, W)", "p(a)") == "t(X, W, W), t(X, Y, Z)"
  expect order_of("p(X) :- t(X, _, _), t(X, W, b)", "p(a)") == "t(X, W, b), t(X, _, _)"
}

test "conditions that tie on every preference keep their written order" {
  expect order_of("p(X) :- f(X, Y), e(X, Z), f(X, W)", "p(a)") == "f(X, Y), e(X, Z), f(X, W)"
}

// Returns the last of r's rules, as it's printed for the question.
fn last_rule_of(rules: Str, question: Str) -> Text {
  lines = arranged_lines("{rules} ?- {question}.")
  version = lines.first_where(line => line.starts_with("r_"))?.cut('(').0 else panic("r has rules")
  lines.last_where(line => line.starts_with(version)) else panic("r has rules")
}

test "a chain's step has one form for each pattern, however it's written" {
  (one, other) = each(("r(A, B)", "e(B, C)"), ("e(A, B)", "r(B, C)"), ("r(A, B)", "r(B, C)"))
  rules = "r(C, A) :- e(C, A). r(A, C) :- {each("{one}, {other}", "{other}, {one}")}."
  expect last_rule_of(rules, "r(X, c)") == "r_fb(A, C) :- demand_r_fb(C), r_fb(B, C), e(A, B)."
  expect last_rule_of(rules, "r(a, Y)") == "r_bf(A, C) :- demand_r_bf(A), r_bf(A, B), e(B, C)."
  expect last_rule_of(rules, "r(a, c)") == "r_bb(A, C) :- demand_r_bb(A, C), r_bf(A, B), e(B, C)."
  expect last_rule_of(rules, "r(X, X)") == "r_ff(A, C) :- demand_r_ff, r_ff(A, B), e(B, C)."
}

test "a step keeps its conditions unless the relation's only other rule is its link" {
  others = each(
    "",
    "r(A, B) :- f(A, B).",
    "r(A, B) :- e(B, A).",
    "r(A, A) :- e(A, A).",
    "r(A, b) :- e(A, b).",
    "r(A, B) :- e(A, B), z.",
    "r(A, B) :- e(A, B). r(A, B) :- e(A, B).",
    "r(A, B) :- e(A, B). r(a, b).",
  )

  expect last_rule_of("{others} r(A, C) :- r(A, B), e(B, C).", "r(X, c)")
    == "r_fb(A, C) :- demand_r_fb(C), e(B, C), r_fb(A, B)."
}

test "a rule that the question rules out still keeps its relation from being a chain" {
  rules = "r(A, b) :- m(A). r(A, B) :- e(A, B). r(A, C) :- r(A, B), e(B, C)."
  expect last_rule_of(rules, "r(X, c)") == "r_fb(A, C) :- demand_r_fb(C), e(B, C), r_fb(A, B)."
}

test "a relation isn't its own link" {
  expect last_rule_of("r(A, B) :- r(A, B). r(A, C) :- r(B, C), r(A, B).", "r(X, Y)")
    == "r_ff(A, C) :- demand_r_ff, r_ff(B, C), r_fb(A, B)."
}

test "a rule that's only like a step keeps its conditions" {
  (step, expected) = each(
    ("r(A, C) :- e(A, B), e(B, C).", "e(B, C), e(A, B)."),
    ("r(A, C) :- r(A, B), e(C, B).", "e(C, B), r_fb(A, B)."),
    ("r(A, C) :- r(A, _), e(_, C).", "e(_, C), r_ff(A, _)."),
    ("r(A, C) :- r(A, b), e(b, C).", "e(b, C), r_ff(A, b)."),
    ("r(A, C) :- r(A, A), e(A, C).", "e(A, C), r_bb(A, A)."),
    ("r(A, C) :- r(A, C), e(C, C).", "r_fb(A, C), e(C, C)."),
    ("r(C, C) :- r(C, B), e(B, C).", "e(B, C), r_bb(C, B)."),
    ("r(A, C) :- r(A, B), e(B, C), z.", "z, e(B, C), r_fb(A, B)."),
  )

  expect last_rule_of("r(A, B) :- e(A, B). {step}", "r(X, c)").cut_text("demand_r_fb(C), ").1
    == expected
}
