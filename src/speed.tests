// Draws whole kinds of rule that are quick only if the engine joins their conditions in a good
// order, and doesn't repeat its work.
import random
import tasks
import ./helpers { Solution, parse }

// Fails unless the work ends within the limit. A test's CPU time is counted in steps, so the limit
// is the same on any machine.
fn in_time(limit: Duration, solve: fn() -> Solution) -> Solution {
  tasks.isolated(limits: tasks.Limits { cpu: :total(limit) }, () => solve())
}

fn answer_set(solution: Solution) -> Set<Text> {
  Set.of(solution.answers.map(values => values.join(" ")))
}

fn shuffled_rule(edit rng: random.Rng, head: Str, conditions: [Str]) -> Text {
  var body = copy conditions
  rng.shuffle(edit body)
  "{head} :- {body.join(", ")}.\n"
}

// Each note has a few links onward, and tags are rare on average, so tags look like the better way
// to find the next note. They are for some notes, but the others all share one tag.
test "a popular value doesn't make the work quadratic, wherever it comes from" {
  set_time_limit(120s)
  size = 10_000
  (head, conditions) = each(
    ("reach(C, hot)", "reach(B, _); tag(C, hot)"),
    ("reach(C, T)", "reach(B, T); tag(C, T)"),
    ("reach(C, hot)", "reach(B, _); wants(B, T); tag(C, T)"),
    ("reach(C, hot)", "reach(B, _); wants(B, T); tag(B, T); link(B, D); tag(D, _); tag(C, T)"),
  )

  // A chain takes a round for each note, and a tree takes a few large ones.
  branching = each(1, 2)
  popular = each("all", "late", "alternate")
  var rng = random.new(size + branching), text = "reach(0, hot). ?- reach(0, hot).\n"
  for note in 1..size {
    parent = (note - 1) / branching
    is_popular = match popular {
      "all" => true
      "late" => parent > size / branching * 2 / 3
      else => parent % 2 == 1
    }

    wanted = if is_popular { copy "hot" } else { "t{parent}" }
    text.add("link({parent}, {note}). link({parent}, x). link({parent}, y). link({parent}, z).\n")
    text.add("wants({parent}, {wanted}). tag({parent}, {wanted}).\n")
    text.add("tag({note}, t{parent}). tag({note}, hot). tag({note}, u{note}).\n")
  }

  text.add(shuffled_rule(edit rng, head, conditions.split_text("; ").list() + ["link(B, C)"]))
  expect in_time(1s, () => parse(text).solve()).derived_count == size - 1
}

// Every note links to every note, so going through two links at once is already too much. The
// conditions branch out from the head's variables, or from none, and end in a test or in nothing.
test "conditions that only have to hold somehow don't multiply the work" (seed: u64) {
  set_time_limit(120s)
  size = 250
  var rng = random.new(seed), text = "link(A, B) :- note(A), note(B). ?- note(0).\n"
  for note in 0..size {
    text.add("note({note}). late(other{note}). absent(other{note}).\n")
  }

  text.add("late({size - 1}).\n")

  var conditions: List<Text> = ["link(V0, V1)"], is_met = true
  for new in 2..rng.between(3, 6) {
    earlier = if rng.chance(0.1) { copy "_" } else { "V{rng.below(new)}" }
    conditions.push(
      if rng.chance(0.5) { "link({earlier}, V{new})" } else { "link(V{new}, {earlier})" }
    )
    if rng.chance(0.4) {
      is_absent = rng.chance(0.3)
      conditions.push(if is_absent { "absent(V{new})" } else { "late(V{new})" })
      is_met = is_met and not is_absent
    }
  }

  width = rng.below(3)
  heads: List<Str> = ["found", "found(V0)", "found(V0, V1)"]
  text.add(shuffled_rule(edit rng, heads[width], conditions.map(condition => condition[..])))
  expect in_time(1s, () => parse(text).solve()).derived_count
    == size * size + if is_met { size.pow(width) } else { 0 }
}

type Link { from: Int, to: Int }

fn facts_for(relation: Str, links: [Link]) -> Text {
  links.map(link => "{relation}({link.from}, {link.to}).\n").join("")
}

fn backward(links: [Link]) -> List<Link> {
  links.map(link => Link { from: link.to, to: link.from })
}

// Returns where a walk from the note can end, if it takes one of each list's links in turn.
fn ends_of(note: Int, steps: [List<Link>]) -> List<Int> {
  var reached = Set.of([note])
  for links in steps {
    reached = Set.of(links.filter(link => reached.has(link.from)).map(link => link.to))
  }

  reached.keys()
}

// Most notes have the tag 0 and cite the note 0, so there are billions of ways through most rules.
test "steps from a few notes cost about as much as reading the links for each step" (seed: u64) {
  set_time_limit(120s)
  size = 600
  var rng = random.new(seed), tags = List<Link>(), cites = List<Link>()
  for note in 1..size {
    tags.push(Link { from: note, to: rng.below(size) })
    cites.push(Link { from: note, to: rng.below(size) })
    if note % 5 != 0 { tags.push(Link { from: note, to: 0 }) }
    if note % 7 != 0 { cites.push(Link { from: note, to: 0 }) }
  }

  var conditions = List<Text>(), steps = List<List<Link>>()
  count = rng.between(3, 7)
  for at in 0..count {
    (here, next) = ("N{at}", "N{at + 1}")
    if rng.chance(0.5) {
      conditions.push("close({here}, {next})")
      steps.push(cites + backward(cites))
    } else {
      (relation, links) = if rng.chance(0.5) { ("tag", tags[..]) } else { ("cites", cites[..]) }
      conditions.push("{relation}({here}, M{at}), {relation}({next}, M{at})")
      steps.extend([copy links, backward(links)])
    }
  }

  text = """
    {facts_for("tag", tags)} {facts_for("cites", cites)}
    close(A, B) :- cites(A, B). close(A, B) :- cites(B, A).
    near(N0, N{count}) :- {conditions.join(", ")}.
    chosen(1). chosen(2). chosen(3). around(A, B) :- chosen(A), near(A, B).
    """

  (question, expected) = match rng.below(4) {
    0 => ("near(1, X)", ends_of(1, steps).map(end => "1 {end}"))
    1 => (
      "near(X, 1)",
      ends_of(1, steps.reversed().map(links => backward(links))).map(end => "{end} 1"),
    )
    2 => ("near(1, 2)", ends_of(1, steps).filter(end => end == 2).map(end => "1 {end}"))
    else =>
      ("around(X, Y)", [1, 2, 3].flat_map(note => ends_of(note, steps).map(end => "{note} {end}")))
  }

  // With both ends known, --arrange may put `close` last, and so derive a demand for each pair of
  // notes. Those facts have to be counted, so no engine could be quick.
  arranges = rng.chance(0.5) and question != "near(1, 2)"
  input = parse("{text} ?- {question}.").rewritten(arranges)
  expect answer_set(in_time(1s, () => input.solve())) == Set.of(expected)
}

// Each note rests on nearly all the others, so each pair of notes has hundreds of notes in common.
test "reaching a conclusion again costs next to nothing" (seed: u64) {
  set_time_limit(120s)
  size = 250
  var rng = random.new(seed), cites = List<Link>(), disagrees = List<Link>()
  for note in 0..size {
    cites.push(Link { from: note, to: (note + 1) % size })
    for _ in 0..rng.below(3) { cites.push(Link { from: note, to: rng.below(size) }) }
    disagrees.push(Link { from: note, to: rng.below(size) })
  }

  var conditions: List<Text> = ["rests_on(N, A)", "rests_on(N, B)"]
  head = match rng.below(3) {
    0 => "found(A, B)"
    1 => "found(B, A)"
    else => {
      conditions.push("disagrees(A, B)")
      "found(N, N)"
    }
  }

  rng.shuffle(edit conditions)
  steps = [
    "rests_on(A, B), link(B, C)",
    "link(A, B), rests_on(B, C)",
    "rests_on(A, B), rests_on(B, C)",
  ]
  text = """
    {facts_for("cites", cites)} {facts_for("disagrees", disagrees)}
    link(A, B) :- cites(A, B).
    rests_on(A, B) :- link(A, B). rests_on(A, C) :- {steps[rng.below(3)]}.
    {head} :- {conditions.join(", ")}. ?- found(X, Y).
    """

  input = parse(text).rewritten(arranges: rng.chance(0.5))
  expect answer_set(in_time(2s, () => input.solve())).size
    == if head == "found(N, N)" { size } else { size * size }
}

// In these, # is a kind, and the number of the one note that's of that kind.
const ways_to_flag: List<Text> = [
  "flag(N, #, #) :- rests_on(N, S), tag(S, #).",
  "flag(N, #, #) :- tag(S, #), rests_on(N, S).",
  "flag(N, #, #) :- rests_on(N, #).",
  "flag(N, #, #) :- rests_on(N, S), is_#(S), tag(N, _).",
  "flag(N, #, S) :- rests_on(N, S), tag(S, #), tag(S, reviewed).",
  "flag(N, #, P) :- rests_on(N, S), wrote(P, S), studies(P, #).",
]

// The notes lie in a ring, so each rests on all. Without shortcuts that takes a round for each.
test "each of many rules reads only the facts that it can use" (seed: u64) {
  set_time_limit(120s)
  size = 200
  var rng = random.new(seed), text = """
    rests_on(A, B) :- cites(A, B). rests_on(A, C) :- rests_on(A, B), cites(B, C).
    ?- flag(X, K, Y).
    """

  shortcuts = rng.below(3)
  ways = rng.sample(ways_to_flag, rng.between(1, 3))
  var expected = Set<Text>()
  for note in 0..size {
    text.add("cites({note}, {(note + 1) % size}).\n")
    for _ in 0..shortcuts { text.add("cites({note}, {rng.below(size)}).\n") }
    text.add(
      "tag(#, #). tag(#, reviewed). is_#(#). wrote(#, #). studies(#, #).\n".replace("#", "{note}")
    )
    text.add(ways[rng.below(ways.size)].replace("#", "{note}"))
    for other in 0..size { expected.add("{other} {note} {note}") }
  }

  // These kinds have no notes yet.
  for kind in size..3 * size { text.add(ways[rng.below(ways.size)].replace("#", "{kind}")) }
  input = parse(text).rewritten(arranges: rng.chance(0.5))
  expect answer_set(in_time(1s, () => input.solve())) == expected
}
