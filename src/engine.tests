import ./model { Sample }
import ./parser { Document }

// Returns the answers to the text's question, and how many facts were derived.
fn solve(text: Str) -> (List<List<Text>>, Int) {
  var document = Document.new()
  document.add(text)
  constants = Constants.new(document.program, document.questions[0])
  outcome = run(document.program, document.questions[0], constants)
  answers = List.filled_by(outcome.answers.size, at => outcome.answers.values(at, constants))
  (answers, outcome.derived.values().sum())
}

fn answers_to(text: Str) -> Text { solve(text).0.map(values => values.join("-")).join(" ") }

const circle = "cites(c, a). cites(a, b). cites(b, c). cites(d, a). path(X, Y) :- cites(X, Y)."

test "a circle is followed once, however the recursion is written" {
  body = each("cites(X, Y), path(Y, Z)", "path(X, Y), cites(Y, Z)", "path(X, Y), path(Y, Z)")
  rules = "{circle} path(X, Z) :- {body}."
  expect answers_to("{rules} ?- path(d, X).") == "d-a d-b d-c"
  expect answers_to("{rules} ?- path(X, X).") == "a-a b-b c-c"
  expect answers_to("{rules} ?- path(X, d).") == ""
  expect solve("{rules} ?- path(X, d).").1 == 12
}

test "a fact that was given isn't counted as derived" {
  expect solve("e(a). e(b). e(b). p(a). p(X) :- e(X). ?- p(X).").1 == 1
}

test "a question about something that's never mentioned has no answers" {
  expect answers_to("{circle} ?- {each("path(nobody, X)", "other(X)")}.") == ""
}

test "answers and counts match the model's" (seed: u64) {
  sample = Sample.new(seed)
  expect solve(sample.source()) == (sample.answers(), sample.derived_count())
}
