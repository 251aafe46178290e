import ./helpers { Input, parse }
import ./model { Clause, Literal, Sample, relation_of, relevant_count, version_name }
import ./samples
import ./syntax { Atom, Rule, Term }

test "the textbook's same-generation rules are translated as it has them" {
  text = """
    same(X, Y) :- flat(X, Y).
    same(X, Y) :- up(X, U), same(U, V), down(V, Y).
    ?- same(ann, Y).
    """

  expect parse(text).translation() == """
    % Translated for one question only: same(ann, Y)
    demand_same_bf(ann).
    same_bf(X, Y) :- demand_same_bf(X), flat(X, Y).
    demand_same_bf(U) :- demand_same_bf(X), up(X, U).
    same_bf(X, Y) :- demand_same_bf(X), up(X, U), same_bf(U, V), down(V, Y).
    ?- same_bf(ann, Y).

    """
}

test "a relation keeps its own facts, and may have no arguments" {
  expect parse("bad(a). bad(X) :- fake(X). alarm :- cites(_, X), bad(X). ?- alarm.").translation()
    == """
      % Translated for one question only: alarm
      bad(a).
      demand_alarm_0.
      demand_bad_b(X) :- demand_alarm_0, cites(_, X).
      alarm_0 :- demand_alarm_0, cites(_, X), bad_b(X).
      bad_b(X1) :- demand_bad_b(X1), bad(X1).
      bad_b(X) :- demand_bad_b(X), fake(X).
      ?- alarm_0.

      """
}

test "a helper takes no name of the user's, nor another helper's" {
  expect parse("p :- p_0. demand_p :- p, p_0_2. ?- demand_p.").translation() == """
    % Translated for one question only: demand_p
    demand_demand_p_0.
    demand_p_0_2 :- demand_demand_p_0.
    demand_p_0 :- demand_demand_p_0, p_0_3, p_0_2.
    p_0_3 :- demand_p_0_2, p_0.
    ?- demand_p_0.

    """
}

test "a translation that's read back gives the model's answers" (seed: u64) {
  set_time_limit(120s)
  sample = samples.all(seed)[each(0..4)]
  translation = parse(sample.source()).translation(arranges: each(false, true))
  expect parse(translation).solve().answers == sample.answers()
}

// Returns the atoms as the parser should read them: under their printed names, and with their
// variables numbered in the order that they appear.
fn as_read(atoms: [Atom], naming: Naming) -> List<Atom> {
  var seen = List<Term>()
  atoms.map(atom => Atom {
    relation: Relation { name: naming.name_of(atom.relation) },
    terms: atom.terms.map(term => {
      if term is :constant(_) { return copy term }
      seen.push_unique(term)
      Term.variable(seen.find(term) else panic("it was just added"))
    }),
  })
}

fn check_reads_back(input: Input, arranges: Bool) {
  Input { program, question } = input
  Input { program: read_program, question: read_question } = parse(input.translation(arranges))

  // The question's own demand has no conditions, so it reads back as one more fact.
  read_facts = read_program.facts[program.facts.size..].map(fact => Atom {
    relation: Relation { name: fact.name },
    terms: fact.values.map(value => Term.constant(value)),
  })

  rewritten = rewrite(program, question, arranges)
  naming = Naming.new(program, question, rewritten.goals)
  expect read_program.facts[..program.facts.size] == program.facts
  expect read_facts.map(head => copy [head][..]) + read_program.rules.map(rule => atoms_of(rule))
    == rewritten.rules.map(rule => as_read(atoms_of(rule), naming))
  expect read_question.atom == as_read([rewritten.question.atom], naming)[0]
}

fn atoms_of(rule: Rule) -> List<Atom> { [rule.head] + rule.body }

test "a translation reads back as the very facts, rules and question that would run" (seed: u64) {
  for sample in samples.all(seed) {
    input = parse(sample.source())
    for arranges in [false, true] { check_reads_back(input, arranges) }
  }
}

test "a translation reads back with any text in its facts, rules and question" (a: Text, b: Text) {
  var input = parse("e(c). p(c, X) :- e(X). p(X, Y) :- e(X), p(Y, c). ?- p(X, c).")
  input.program.facts[0].values[0] = a
  input.program.rules[0].head.terms[0] = :constant(b)
  input.program.rules[1].body[1].terms[1] = :constant(a)
  input.question.atom.terms[1] = :constant(b)
  check_reads_back(input, arranges: each(false, true))
}

test "each relation's row adds up its patterns, even where the rewrite costs more" {
  // Demand for p is bf(a) and fb(a). p_bf has (a, b), and p_fb has (b, a).
  text = "e(a, b). p(X, Y) :- e(X, Y). p(X, Y) :- p(Y, X). other(X) :- e(X, _). ?- p(a, Y)."
  expect parse(text).comparison().ends_with("""
    Facts derived:
      relation  original  rewritten  of which demand
      p                2          4                2
      other            1          0                0
      (total)          3          4                2

    """)
}

// The model runs the printed rules too, so this checks the rewritten count without the engine.
test "the report has the model's answers and totals" (seed: u64) {
  set_time_limit(120s)
  sample = samples.all(seed)[each(0..4)]
  arranges = each(false, true)
  [rules, answers, counts] = parse(sample.source()).comparison(arranges).split_text("\n\n").list()
    else panic("a report has three parts")

  known = sample.consequences()
  expected = sample.question.matches_in(known).map(fact => "  {fact.source()}.")
  expect answers.lines().join("\n")
    == (["Answers: {expected.size}, the same from both sets of rules"] + expected).join("\n")

  // The rules in the report are those of the translation, which another test reads back.
  lines = rules.lines()[1..].map(line => line.trim_prefix("  "))
  expect lines.join("\n")
    == parse(sample.source()).translation(arranges).lines()[1 + sample.facts.size..].join("\n")

  printed = lines[..lines.size - 1]
  rewritten = Sample { ..sample, clauses: printed.map(line => Clause.from_source(line)) }
  totals = counts.lines().last() else panic("the table has a total")
  expect totals.words().list()[1..3].join(" ").replace(",", "")
    == "{known.size - Set.of(sample.facts).size} {rewritten.derived_count()}"
}

// The model doesn't look at the rewritten rules here, so one fact more than the question needs
// would show.
test "each relation's counts are just what the question needs" (seed: u64) {
  set_time_limit(120s)
  sample = samples.all(seed)[each(0..4)]
  known = sample.consequences()
  arranges = each(false, true)
  specialized = sample.specialized(arranges)
  in_versions = specialized.consequences()
  requests = specialized.requests(in_versions)
  var expected = List<Text>()
  for name in Set.of(sample.clauses.map(clause => copy clause.head.relation)) {
    original = known.count(fact => fact.relation == name and not sample.facts.has(fact))
    demand = requests.filter(request => relation_of(request.relation) == name)
    rewritten = demand.size + relevant_count(demand, in_versions)
    expected.push("{name} {original} {rewritten} {demand.size}")
  }

  lines = parse(sample.source()).comparison(arranges).cut_text("of which demand\n").1?.lines()
    else panic("a report has a table")
  expect lines[..lines.size - 1].map(line => line.words().list().join(" ").replace(",", ""))
    == expected
}

// Returns the atom as the user would have written it, under the model's name for its version.
fn literal_of(atom: Atom, names: [Text]) -> Literal {
  line = printer.rule_line(
    Rule {
      head: Atom { ..atom, relation: Relation { name: atom.relation.name } },
      body: [],
      names,
    },
    Naming.new(Program {}, Question { atom, names }, []),
  )

  literal = Clause.from_source(line.trim()).head
  :specialized(known) = atom.relation.role else return literal
  Literal { ..literal, relation: version_name(literal.relation, known) }
}

test "the versions and their rules are the model's, in their places" (seed: u64) {
  arranges = each(false, true)
  for sample in samples.all(seed) {
    Input { program, question } = parse(sample.source())
    rewritten = rewrite(program, question, arranges)
    specialized = sample.specialized(arranges)
    expect rewritten.goals.map(goal => version_name(goal.name, goal.known))
      == specialized.versions()

    var clauses = List<Clause>()
    for goal in rewritten.goals {
      version = Relation { name: goal.name, role: :specialized(goal.known) }
      own = rewritten.rules.filter(rule => rule.head.relation == version)

      // The rule that passes on a relation's facts comes before the user's.
      first = if sample.facts.any(fact => fact.relation == goal.name) { 1 } else { 0 }
      clauses.extend(own[first..].map(rule => Clause {
        head: literal_of(rule.head, rule.names),
        body: rule.body[1..].map(atom => literal_of(atom, rule.names)),
      }))
    }

    expect clauses == specialized.clauses
  }
}
