// Random programs for the model to judge.
import random
import ./model { Clause, Literal, Sample, quoted }

const plain_notes: List<Text> = ["a", "b", "c"]
const letters: List<Text> = ["X", "Y", "Z"]

// Rules define all but the first two. The last has the name that a helper would like to have.
const relations: List<(Text, Int)> = [
  ("e", 2),
  ("m", 1),
  ("p", 2),
  ("q", 2),
  ("r", 1),
  ("t", 3),
  ("z", 0),
  ("p_bf", 2),
]

// A few facts and rules that are drawn blindly, so many relations stay empty.
pub fn sparse(seed: u64) -> Sample {
  var rng = random.new(seed), facts = List<Literal>(), clauses = List<Clause>()
  for _ in 0..rng.below(8) { facts.push(literal(edit rng, relations[..2], [])) }
  for _ in 0..rng.below(6) { facts.push(literal(edit rng, relations, [])) }
  for _ in 0..rng.below(12) {
    body = List.filled_by(1 + rng.below(3), _ => literal(edit rng, relations, letters))
    supplied = letters.filter(name => body.any(each => each.arguments.has(name)))
    clauses.push(Clause { head: literal(edit rng, relations[2..], supplied), body })
  }

  asked = if rng.chance(0.5) { letters } else { ["X", "a", "b"].map(name => copy name) }
  Sample { facts, clauses, question: literal(edit rng, relations, asked) }
}

fn literal(edit rng: random.Rng, choices: [(Text, Int)], likely: [Text]) -> Literal {
  (relation, arity) = choices[rng.below(choices.size)]
  arguments = List.filled_by(arity, _ => {
    pool = if likely.is_empty() or rng.chance(0.15) { plain_notes[..] } else { likely }
    copy pool[rng.below(pool.size)]
  })

  Literal { relation, arguments }
}

// Most of these have a name that a helper of `p` or of each other would like to have.
const rivals: List<(Text, Int)> = [
  ("p_bf", 2),
  ("p_bf_2", 1),
  ("demand_p", 2),
  ("demand_p_bb", 3),
  ("w", 4),
  ("z", 0),
  ("z_0", 1),
]

// Each of these makes the relation @ grow a link at a time, which takes many rounds.
const recursions: List<Text> = [
  "@(X, Z) :- @(X, Y), e(Y, Z).",
  "@(X, Z) :- e(X, Y), @(Y, Z).",
  "@(X, Z) :- @(X, Y), @(Y, Z).",
  "@(X, Z) :- e(U, X), @(U, V), f(V, Z).",
]

// Linked notes, with rules that are made from true facts. So each of those applies at least once,
// and the question has an answer that a rule gives.
pub fn linked(seed: u64) -> Sample {
  var rng = random.new(seed)
  var notes = quoted.map(each => copy each.0) + ["a", "not", "7", "007"]
  notes.extend(List.filled_by(10, number => "n{number}"))
  rng.shuffle(edit notes)
  notes.truncate(rng.between(2, 20))

  var facts = links(edit rng, notes), defined = rng.sample(rivals, rng.between(1, 4))
  defined.push(("p", 2))
  var clauses = [Clause.from_source("p(X, Y) :- e(X, Y).")].map(clause => copy clause)
  var concluded =
    facts.filter(fact => fact.relation == "e").map(fact => Literal { ..fact, relation: "p" })
  for _ in 0..rng.between(2, 6) {
    (clause, conclusion) = true_clause(edit rng, pick(edit rng, defined), facts, concluded, notes)
    clauses.push(clause)
    concluded.push(conclusion)
  }

  for (relation, arity) in defined {
    if arity == 2 and rng.chance(0.7) {
      clauses.push(Clause.from_source(pick(edit rng, recursions).replace("@", relation)))
    }

    if rng.chance(0.2) {
      facts.push(Literal { relation, arguments: List.filled_by(arity, _ => pick(edit rng, notes)) })
    }
  }

  answer = pick_by_relation(edit rng, concluded)
  var variables = Map<Text, Text>()
  var question = generalize(edit rng, answer, edit variables)
  for at, note in answer.arguments {
    if rng.chance(0.35) { question.arguments[at] = note }
  }

  rng.shuffle(edit clauses)
  Sample { facts, clauses, question }
}

// Returns a rule for the relation, and a fact that it concludes.
fn true_clause(
  edit rng: random.Rng,
  relation: (Text, Int),
  facts: [Literal],
  concluded: [Literal],
  notes: [Text],
) -> (Clause, Literal) {
  var body = List<Literal>(), variables = Map<Text, Text>()
  for _ in 0..rng.between(1, 5) {
    pool = if rng.chance(0.4) { concluded } else { facts }
    joined = pool.filter(fact => fact.arguments.any(note => variables.has(note)))
    fact = pick_by_relation(
      edit rng,
      if joined.is_empty() or rng.chance(0.1) { pool } else { joined[..] },
    )
    body.push(generalize(edit rng, fact, edit variables))
  }

  var unused = variables.keys()
  rng.shuffle(edit unused)
  values = List.filled_by(relation.1, _ => {
    if rng.chance(0.85) and unused.pop() is some(note) { return note }
    pick(
      edit rng,
      if variables.is_empty() or rng.chance(0.4) { notes } else { variables.keys()[..] },
    )
  })

  head = Literal {
    relation: relation.0,
    arguments: values.map(note => copy (variables.get(note) else note)),
  }

  (Clause { head, body }, Literal { relation: relation.0, arguments: values })
}

// A relation with one fact is as likely as one with many.
fn pick_by_relation(edit rng: random.Rng, facts: [Literal]) -> Literal {
  relation = pick(edit rng, Set.of(facts.map(fact => copy fact.relation)).keys())
  pick(edit rng, facts.filter(fact => fact.relation == relation))
}

// Some links form a chain, some go to one popular note, and the rest go anywhere.
fn links(edit rng: random.Rng, notes: [Text]) -> List<Literal> {
  var facts = List<Literal>()
  for at, note in notes {
    if at == 1 or at > 1 and rng.chance(0.8) {
      facts.push(Literal { relation: "e", arguments: [notes[at - 1], note] })
    }

    if rng.chance(0.3) {
      facts.push(Literal { relation: "f", arguments: [note, notes[0]] })
    }

    if rng.chance(0.3) { facts.push(Literal { relation: "p_bb", arguments: [note] }) }
    relation = if rng.chance(0.3) { "e" } else { "f" }
    facts.push(Literal { relation, arguments: [note, pick(edit rng, notes)] })
  }

  rng.shuffle(edit facts)
  facts
}

// Turns most of the fact's notes into variables. `variables` has the one that stands for each note.
fn generalize(edit rng: random.Rng, fact: Literal, edit variables: Map<Text, Text>) -> Literal {
  arguments = fact.arguments.map(note => {
    if rng.chance(0.08) { return copy note }
    if variables.get(note) is some(variable) and rng.chance(0.9) { return copy variable }
    if variables.has(note) or variables.size == names.size or rng.chance(0.12) { return "_" }
    variables[note] = names[variables.size]
    copy variables[note]
  })

  Literal { relation: fact.relation, arguments }
}

// These include the names that the rewrite gives to variables of its own.
const names: List<Text> = ["X", "X2", "_x", "Note", "X1"]

fn pick<T: Copy>(edit rng: random.Rng, items: [T]) -> T { copy items[rng.below(items.size)] }

// In these, @ is the relation and # is its link.
const steps: List<Text> = [
  "@(X, Z) :- @(X, Y), #(Y, Z).",
  "@(X, Z) :- #(X, Y), @(Y, Z).",
  "@(X, Z) :- @(X, Y), @(Y, Z).",
]

// These make the link `l` depend on the chains, or use them with other patterns.
const around_chains: List<Text> = [
  "l(Y, X) :- p(X, Y), p_bb(Y).",
  "l(X, Z) :- q(Y, Z), f(X, Y).",
  "l(X, Y) :- p(Y, X), q(X, _).",
  "s(X, Y) :- p(Y, Z), q(X, Z).",
  "s(X, Y) :- q(X, Y), p_bb(Y), p(Y, X).",
]

// Linked notes with two chains, p and q. Some have one slip, which seldom leaves them chains.
pub fn chained(seed: u64) -> Sample {
  var rng = random.new(seed)
  notes = List.filled_by(rng.between(2, 7), number => "n{number}")
  var facts = links(edit rng, notes).filter(_ => rng.chance(0.7))
  var clauses = [Clause.from_source("l(X, Y) :- e(X, Y).")].map(clause => copy clause)
  for line in rng.sample(around_chains, rng.below(4)) { clauses.push(Clause.from_source(line)) }
  for relation in ["p", "q"] {
    link = pick(edit rng, ["e", "f", "l", "l", "p", "q"])
    var own = ["@(X, Y) :- #(X, Y).", pick(edit rng, steps)].map(
      line => Clause.from_source(line.replace("@", relation).replace("#", link))
    )
    if rng.chance(0.3) { slip(edit rng, edit own, edit facts, notes) }
    clauses.extend(own.map(clause => disguised(edit rng, clause)))
  }

  rng.shuffle(edit clauses)
  question = Literal {
    relation: pick(edit rng, clauses).head.relation,
    arguments: List.filled_by(
      2,
      _ => pick(edit rng, if rng.chance(0.5) { notes[..] } else { letters }),
    ),
  }

  Sample { facts, clauses, question }
}

// Changes one thing about a chain's two rules, or gives it a fact.
fn slip(edit rng: random.Rng, edit own: List<Clause>, edit facts: List<Literal>, notes: [Text]) {
  at = rng.below(2)
  var clause = copy own[at]
  condition = rng.below(clause.body.size)
  argument = pick(edit rng, letters + [pick(edit rng, notes)])
  match rng.below(8) {
    0 => facts.push(Literal { ..clause.head, arguments: [pick(edit rng, notes), notes[0]] })
    1 => own.push(
      Clause.from_source("{clause.head.source()} :- f({clause.head.arguments.join(", ")}).")
    )
    2 => clause.body.push(Literal { relation: "p_bb", arguments: [argument] })
    3 => clause.body[condition].relation = pick(edit rng, ["e", "f", "p", "q"])
    4 => clause.body[condition].arguments.reverse()
    5 => clause.body[condition].arguments[rng.below(2)] = argument
    6 => clause.head.arguments[rng.below(2)] = argument
    else => {
      variable = pick(edit rng, letters)
      clause = renamed(clause, name => if name == variable { copy argument } else { copy name })
    }
  }

  // The parser refuses a rule whose head has a variable that no condition supplies.
  supplied = notes + clause.body.flat_map(each => each.arguments)
  if clause.head.arguments.all(each => supplied.has(each)) { own[at] = clause }
}

// Gives the clause's variables other names, and its conditions any order.
fn disguised(edit rng: random.Rng, clause: Clause) -> Clause {
  var others = copy names
  rng.shuffle(edit others)
  var changed = renamed(clause, name => if letters.find(name) is some(at) {
    copy others[at]
  } else {
    copy name
  })

  rng.shuffle(edit changed.body)
  changed
}

fn renamed(clause: Clause, rename: fn(Text) -> Text) -> Clause {
  literals = ([clause.head] + clause.body).map(each => Literal {
    ..each,
    arguments: each.arguments.map(rename),
  })

  Clause { head: literals[0], body: literals[1..] }
}

// In these, each # is a kind. Some pass a kind on, some name another, and some look one up.
const sortings: List<Text> = [
  "k(X, #) :- p_bb(X).",
  "k(X, #) :- f(X, _).",
  "k(X, #) :- p(X, X).",
  "k(X, #) :- e(X, Y), k(Y, #).",
  "k(X, #) :- k(Y, #), f(X, Y).",
  "k(X, #) :- e(X, Y), h(Y, #).",
  "k(X, #) :- p(X, #).",
  "k(X, K) :- k(Y, K), e(Y, X).",
  "k(X, K) :- f(X, Y), h(Y, K).",
  "k(X, K) :- implies(J, K), k(X, J).",
  "k(X, Y) :- k(Y, X).",
  "k(X, X) :- k(X, #).",
  "k(#, Y) :- e(_, Y).",
  "k(n1, #) :- k(n0, #).",
  "h(X, K) :- k(X, K).",
  "h(X, #) :- k(X, #).",
  "h(X, #) :- e(X, _).",
]

const kinds: List<Text> = ["7", "007", "n0", `"X"`]

// Linked notes that `k` sorts into kinds, and a question about one kind. The chain p may have k as
// its link.
pub fn sorted(seed: u64) -> Sample {
  var rng = random.new(seed)
  notes = List.filled_by(rng.between(2, 5), number => "n{number}")
  var facts = links(edit rng, notes)
  for relation in ["implies", "implies", "k"] {
    arguments: List<Text> = [pick(edit rng, kinds), pick(edit rng, kinds)]
    if rng.chance(0.5) { facts.push(Literal { relation, arguments }) }
  }

  link = pick(edit rng, ["e", "k"])
  var clauses = ["@(X, Y) :- #(X, Y).", pick(edit rng, steps)].map(
    line => Clause.from_source(line.replace("@", "p").replace("#", link))
  )
  for line in sortings[..2] + rng.sample(sortings, rng.between(1, 7)) {
    clauses.push(renamed(Clause.from_source(line), name => {
      if name == "#" { pick(edit rng, kinds) } else { copy name }
    }))
  }

  rng.shuffle(edit clauses)
  note = pick(edit rng, if rng.chance(0.3) { notes[..] } else { letters })
  question = Literal { relation: "k", arguments: [note, pick(edit rng, kinds)] }
  Sample { facts, clauses, question }
}

// Returns one sample of each kind.
pub fn all(seed: u64) -> List<Sample> { [sparse(seed), linked(seed), chained(seed), sorted(seed)] }
