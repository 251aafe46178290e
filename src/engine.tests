import random
import tasks
import ./helpers { Solution, parse }
import ./model { Literal, Sample }
import ./samples

fn answers_to(text: Str) -> Text {
  parse(text).solve().answers.map(values => values.join("-")).join(" ")
}

const circle = "cites(c, a). cites(a, b). cites(b, c). cites(d, a). path(X, Y) :- cites(X, Y)."

test "a circle is followed once, however the recursion is written" {
  body = each("cites(X, Y), path(Y, Z)", "path(X, Y), cites(Y, Z)", "path(X, Y), path(Y, Z)")
  rules = "{circle} path(X, Z) :- {body}."
  expect answers_to("{rules} ?- path(d, X).") == "d-a d-b d-c"
  expect answers_to("{rules} ?- path(X, X).") == "a-a b-b c-c"
  expect answers_to("{rules} ?- path(X, d).") == ""
  expect parse("{rules} ?- path(X, d).").solve().derived_count == 12
}

test "a fact that was given isn't counted as derived" {
  expect parse("e(a). e(b). e(b). p(a). p(X) :- e(X). ?- p(X).").solve().derived_count == 1
}

test "a question about something that's never mentioned has no answers" {
  expect answers_to("{circle} ?- {each("path(nobody, X)", "other(X)")}.") == ""
}

test "constants are compared as text, and answers are sorted by their bytes" {
  facts = `n(smith). n("smith"). n(7). n(007). n("Smith"). n("é"). n(10). n("").`
  expect answers_to("{facts} ?- n(X).") == " 007 10 7 Smith smith é"
  expect answers_to("{facts} ?- n(07).") == ""
}

// Compares all of every relation that has rules, since the question may see little of them.
// Returns how many facts the model derived.
fn check_against_model(sample: Sample) -> Int {
  known = sample.consequences()
  derived_count = known.size - Set.of(sample.facts).size
  var questions = Set.of([sample.question])
  for clause in sample.clauses {
    questions.add(Literal { ..clause.head, arguments: clause.head.arguments.map(_ => copy "_") })
  }

  for question in questions {
    expect parse(Sample { ..sample, question }.source()).solve()
      == Solution { answers: question.matches_in(known).map(fact => fact.values()), derived_count }
  }

  derived_count
}

test "answers and counts match the model's" (seed: u64) {
  set_time_limit(120s)
  for sample in samples.all(seed) { _ = check_against_model(sample) }
}

// Small tables never make the engine plan again or extend an index, so enough have to be large.
test "hundreds of linked samples match the model, and many have large tables" {
  set_time_limit(120s)
  counts = List.filled_by(300, seed => check_against_model(samples.linked(u64(seed))))
  expect counts.count(count => count >= 100) >= 75
}

// Returns how many facts are derived, and fails unless that's quick. A test's CPU time is counted
// in steps, so the limit is the same on any machine.
fn count_in_time(text: Str) -> Int {
  tasks.isolated(limits: tasks.Limits { cpu: :total(1s) }, () => parse(text).solve().derived_count)
}

fn shuffled_rule(edit rng: random.Rng, head: Str, conditions: [Str]) -> Text {
  var body = copy conditions
  rng.shuffle(edit body)
  "{head} :- {body.join(", ")}.\n"
}

// Each note has a few links onward, and tags are rare on average, so tags look like the better way
// to find the next note. They are for some notes, but the others all share one tag.
test "a popular value doesn't make the work quadratic, wherever it comes from" {
  set_time_limit(120s)
  size = 10_000
  (head, conditions) = each(
    ("reach(C, hot)", "reach(B, _); tag(C, hot)"),
    ("reach(C, T)", "reach(B, T); tag(C, T)"),
    ("reach(C, hot)", "reach(B, _); wants(B, T); tag(C, T)"),
    ("reach(C, hot)", "reach(B, _); wants(B, T); tag(B, T); link(B, D); tag(D, _); tag(C, T)"),
  )

  // A chain takes a round for each note, and a tree takes a few large ones.
  branching = each(1, 2)
  popular = each("all", "late", "alternate")
  var rng = random.new(size + branching), text = "reach(0, hot). ?- reach(0, hot).\n"
  for note in 1..size {
    parent = (note - 1) / branching
    is_popular = match popular {
      "all" => true
      "late" => parent > size / branching * 2 / 3
      else => parent % 2 == 1
    }

    wanted = if is_popular { copy "hot" } else { "t{parent}" }
    text.add("link({parent}, {note}). link({parent}, x). link({parent}, y). link({parent}, z).\n")
    text.add("wants({parent}, {wanted}). tag({parent}, {wanted}).\n")
    text.add("tag({note}, t{parent}). tag({note}, hot). tag({note}, u{note}).\n")
  }

  text.add(shuffled_rule(edit rng, head, conditions.split_text("; ").list() + ["link(B, C)"]))
  expect count_in_time(text) == size - 1
}

// Every note links to every note, so going through two links at once is already too much. The
// conditions branch out from the head's variables, or from none, and end in a test or in nothing.
test "conditions that only have to hold somehow don't multiply the work" (seed: u64) {
  set_time_limit(120s)
  size = 250
  var rng = random.new(seed), text = "link(A, B) :- note(A), note(B). ?- note(0).\n"
  for note in 0..size {
    text.add("note({note}). late(other{note}). absent(other{note}).\n")
  }

  text.add("late({size - 1}).\n")

  var conditions: List<Text> = ["link(V0, V1)"], is_met = true
  for new in 2..rng.between(3, 6) {
    earlier = if rng.chance(0.1) { copy "_" } else { "V{rng.below(new)}" }
    conditions.push(
      if rng.chance(0.5) { "link({earlier}, V{new})" } else { "link(V{new}, {earlier})" }
    )
    if rng.chance(0.4) {
      is_absent = rng.chance(0.3)
      conditions.push(if is_absent { "absent(V{new})" } else { "late(V{new})" })
      is_met = is_met and not is_absent
    }
  }

  width = rng.below(3)
  heads: List<Str> = ["found", "found(V0)", "found(V0, V1)"]
  text.add(shuffled_rule(edit rng, heads[width], conditions.map(condition => condition[..])))
  expect count_in_time(text) == size * size + if is_met { size.pow(width) } else { 0 }
}
