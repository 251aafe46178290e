import ./helpers { Solution, parse }
import ./model { Literal, Sample }
import ./samples

fn answers_to(text: Str) -> Text {
  parse(text).solve().answers.map(values => values.join("-")).join(" ")
}

const circle = "cites(c, a). cites(a, b). cites(b, c). cites(d, a). path(X, Y) :- cites(X, Y)."

test "a circle is followed once, however the recursion is written" {
  body = each("cites(X, Y), path(Y, Z)", "path(X, Y), cites(Y, Z)", "path(X, Y), path(Y, Z)")
  rules = "{circle} path(X, Z) :- {body}."
  expect answers_to("{rules} ?- path(d, X).") == "d-a d-b d-c"
  expect answers_to("{rules} ?- path(X, X).") == "a-a b-b c-c"
  expect answers_to("{rules} ?- path(X, d).") == ""
  expect parse("{rules} ?- path(X, d).").solve().derived_count == 12
}

test "a fact that was given isn't counted as derived" {
  expect parse("e(a). e(b). e(b). p(a). p(X) :- e(X). ?- p(X).").solve().derived_count == 1
}

test "a question about something that's never mentioned has no answers" {
  expect answers_to("{circle} ?- {each("path(nobody, X)", "other(X)")}.") == ""
}

test "constants are compared as text, and answers are sorted by their bytes" {
  facts = `n(smith). n("smith"). n(7). n(007). n("Smith"). n("é"). n(10). n("").`
  expect answers_to("{facts} ?- n(X).") == " 007 10 7 Smith smith é"
  expect answers_to("{facts} ?- n(07).") == ""
}

// Compares all of every relation that has rules, since the question may see little of them.
// Returns how many facts the model derived.
fn check_against_model(sample: Sample) -> Int {
  known = sample.consequences()
  derived_count = known.size - Set.of(sample.facts).size
  var questions = Set.of([sample.question])
  for clause in sample.clauses {
    questions.add(Literal { ..clause.head, arguments: clause.head.arguments.map(_ => copy "_") })
  }

  for question in questions {
    expect parse(Sample { ..sample, question }.source()).solve()
      == Solution { answers: question.matches_in(known).map(fact => fact.values()), derived_count }
  }

  derived_count
}

test "answers and counts match the model's" (seed: u64) {
  set_time_limit(120s)
  for sample in samples.all(seed) { _ = check_against_model(sample) }
}

// Small tables never make the engine plan again or extend an index, so enough have to be large.
test "hundreds of linked samples match the model, and many have large tables" {
  set_time_limit(120s)
  counts = List.filled_by(300, seed => check_against_model(samples.linked(u64(seed))))
  expect counts.count(count => count >= 100) >= 75
}
