import ./helpers { parse }

const notes = """
  cites(claim, review). cites(review, hale). retracted(hale). draft(review).
  implies(withdrawn, tainted).
  flag(N, withdrawn) :- retracted(N).
  flag(N, early) :- unfinished(N).
  unfinished(N) :- draft(N).
  """

// Returns the last argument of the head of each of the versions' rules, and then the answers.
fn outcome_of(rules: Str, arranges: Bool, question: Str = "flag(X, tainted)") -> (Text, Text) {
  text = parse("{notes} {rules} ?- {question}.").comparison(arranges)
  lines = text.lines().map(line => line.trim())
  heads = lines
    .filter(line => line.contains(" :- ") and not line.starts_with("demand_"))
    .map(line => "{line.cut('(').0}:{line.cut(')').0.split_in(ascii_set("( ")).last() else ""}")
  (heads.join(" "), lines.filter(line => line.starts_with("flag(")).join(" "))
}

test "a rule that a condition needs stays, in just the version that's asked for it" {
  expect outcome_of("flag(N, tainted) :- cites(N, S), flag(S, withdrawn).", each(false, true))
    == ("flag_fb:tainted flag_bf:withdrawn flag_bf:tainted", "flag(review, tainted).")
}

test "a condition may need it by way of another relation" {
  rules = "flag(N, tainted) :- cites(N, S), bad(S). bad(S) :- flag(S, withdrawn)."
  expect outcome_of(rules, each(false, true))
    == ("flag_fb:tainted bad_b:S flag_bf:withdrawn flag_bf:tainted", "flag(review, tainted).")
}

test "every rule stays where the facts say what's needed, even in the question's own version" {
  expect outcome_of("flag(N, K) :- implies(J, K), flag(N, J).", each(false, true))
    == ("flag_fb:withdrawn flag_fb:early flag_fb:K unfinished_f:N", "flag(hale, tainted).")
}

test "a condition that passes on the question's constant, or repeats it, keeps no rule" {
  (kind, expected) = each(
    ("K", "flag_fb:K flag_bb:withdrawn flag_bb:K"),
    ("withdrawn", "flag_fb:withdrawn flag_bf:withdrawn flag_bf:withdrawn"),
  )
  rules = "flag(N, {kind}) :- cites(N, S), flag(S, {kind})."
  expect outcome_of(rules, arranges: false, "flag(X, withdrawn)")
    == (
      "flag_fb:withdrawn {expected}",
      "flag(claim, withdrawn). flag(hale, withdrawn). flag(review, withdrawn).",
    )
}

test "a rule that's left out, or never reached, keeps no other" {
  rules =
    each("flag(N, odd) :- flag(N, _).", "unfinished(N) :- flag(N, _).", "any(N) :- flag(N, _).")
  expect outcome_of(rules, each(false, true), "flag(X, withdrawn)")
    == ("flag_fb:withdrawn", "flag(hale, withdrawn).")
}

test "a constant that moves to another argument keeps the rule that has it there" {
  rules = "flag(tainted, N) :- draft(N). flag(A, B) :- flag(B, A). flag(hale, odd) :- draft(_)."
  expect outcome_of(rules, each(false, true), "flag(review, tainted)")
    == ("flag_bb:N flag_bb:B", "flag(review, tainted).")
}

test "a chain may need other rules of its link than the question does" {
  rules = """
    r(A, B) :- flag(A, B). r(A, C) :- r(A, B), r(B, C).
    flag(review, hale) :- cites(review, hale). flag(N, tainted) :- r(N, withdrawn).
    """

  expect outcome_of(rules, each(false, true)).1 == "flag(hale, tainted). flag(review, tainted)."
}

// The question is one need. The levels have 9, 90, 900, 9,000 and 90,000, each of them twice over.
test "rules are left out with 100,000 needs, but not with one more" {
  set_time_limit(120s)
  var rules = "flag(N, tainted) :- draft(N), {List.filled_by(9, n => "level1({n})").join(", ")}."
  var known = "V1"
  for level in 1..5 {
    conditions = List.filled_by(10, n => "level{level + 1}({known}, {n})").join(", ")
    rules.add("level{level}({known}) :- given{level}({known}), {conditions}, {conditions}.")
    known.add(", V{level + 1}")
  }

  rules.add("level5({known}) :- given5({known}).")
  has_one_more = each(false, true)
  if has_one_more { rules.add("flag(N, tainted) :- unfinished(N).") }
  heads = outcome_of(rules, arranges: false).0
  expect heads.contains("flag_fb:withdrawn flag_fb:early") == has_one_more
  expect heads.contains("flag_fb:withdrawn") == has_one_more
}
