import ./helpers { Input, parse }
import ./model { Sample }
import ./samples

// Returns each goal's name and pattern, with b for a known argument and f for a free one.
fn goals_of(text: Str) -> Text {
  Input { program, question } = parse(text)
  rewrite(program, question, arranges: false).goals
    .map(goal => "{goal.name}:{goal.known.map(known => if known { "b" } else { "f" }).join("")}")
    .join(" ")
}

const path = "path(X, Y) :- cites(X, Y). path(X, Z) :- cites(X, Y), path(Y, Z)."

test "the question supplies its constants, and an earlier condition its variables" {
  expect goals_of("{path} ?- path(a, Z).") == "path:bf"
  expect goals_of("{path} ?- path(X, a).") == "path:fb path:bb"
  expect goals_of("{path} ?- path(X, X).") == "path:ff path:bf"
  expect goals_of("p(X) :- e(X). q(X) :- e(X), p(X). ?- q(X).") == "q:f p:b"
}

test "a later condition, a repeated variable or a constant makes no argument known" {
  body = each("p(X, Y), e(X, Y)", "p(X, X)", "p(X, a)", "e(_, _), p(X, _)")
  expect goals_of("p(X, Y) :- e(X, Y). q(X) :- {body}. ?- q(X).") == "q:f p:ff"
}

test "a pattern that's wanted twice is specialized once" {
  expect goals_of("p(X, Y) :- e(X, Y). p(X, Y) :- p(Y, X), p(Y, X), p(Y, X). ?- p(a, Y).")
    == "p:bf p:fb p:bb"
}

test "a relation with no rules is left alone" {
  expect goals_of("{path} ?- cites(a, Y).") == ""
  expect parse("cites(a, b). {path} ?- cites(a, Y).").rewritten().solve().answers.size == 1
}

test "notes that the question doesn't reach cost nothing" {
  circle = "cites(a, b). cites(b, a). {path} ?- path(a, Z)."
  others = List.filled_by(30, n => "cites(n{n}, n{n + 1}). cites(n{n}, a).").join(" ")
  alone = parse(circle).rewritten().solve()
  expect alone.derived_count == 6  // a and b are in demand, and each has a path to both.
  expect parse(others + circle).rewritten().solve() == alone
}

test "the rewritten rules give the model's answers" (seed: u64) {
  set_time_limit(120s)
  for sample in samples.all(seed) {
    expected = sample.answers()
    for arranges in [false, true] {
      expect parse(sample.source()).rewritten(arranges).solve().answers == expected
    }
  }
}

// Most samples have no answer that takes a rule, so this makes sure that enough of them do.
test "hundreds of samples with derived answers keep them" {
  set_time_limit(120s)
  var derived_count = 0
  for seed in 0..3000 {
    sample = samples.sparse(u64(seed))
    expected = sample.answers()
    for arranges in [false, true] {
      expect parse(sample.source()).rewritten(arranges).solve().answers == expected
    }

    if expected != Sample { ..sample, clauses: [] }.answers() { derived_count += 1 }
  }

  expect derived_count >= 200
}

// This makes sure that enough samples have a chain whose step matters, and enough only nearly do.
test "hundreds of chains and near misses keep their answers when they're arranged" {
  set_time_limit(120s)
  var chain_count = 0, miss_count = 0
  for seed in 0..1500 {
    sample = samples.chained(u64(seed))
    expected = sample.answers()
    expect parse(sample.source()).rewritten(arranges: true).solve().answers == expected

    step = sample.clauses.first_where(
      clause => clause.head.relation == "p" and clause.body.size > 1
    ) else continue
    if expected
        == Sample { ..sample, clauses: sample.clauses.filter(each => each != step) }.answers() {
      continue
    }

    if sample.chain_step(step, [true, false]) is none { miss_count += 1 } else { chain_count += 1 }
  }

  expect chain_count >= 100 and miss_count >= 20
}

// This makes sure that enough samples lose a rule, and that enough would lose answers if they lost
// every rule that the question rules out.
test "hundreds of samples keep their answers when the question rules out some of their rules" {
  set_time_limit(120s)
  var shorter_count = 0, needed_count = 0
  for seed in 0..1000 {
    sample = samples.sorted(u64(seed))
    expected = sample.answers()
    for arranges in [false, true] {
      expect parse(sample.source()).rewritten(arranges).solve().answers == expected
    }

    clauses = sample.clauses.filter(
      clause => clause.head.relation != "k" or not clause.head.clashes_with(sample.question)
    )
    if expected != Sample { ..sample, clauses }.answers() { needed_count += 1 }

    Input { program, question } = parse(sample.source())
    rewritten = rewrite(program, question, arranges: false)
    printed = rewritten.rules.count(rule => rule.head.relation == rewritten.question.atom.relation)
    if printed < sample.clauses.count(clause => clause.head.relation == "k") { shorter_count += 1 }
  }

  expect shorter_count >= 500 and needed_count >= 100
}
