// A slow, obvious way to run rules, which shares no code with the real one.

// An argument is spelled as the program would print it, so equal constants have equal spellings.
pub data Literal { relation: Text, arguments: List<Text> }
pub data Clause { head: Literal, body: List<Literal> }
pub data Sample { facts: List<Literal>, clauses: List<Clause>, question: Literal }

// Constants that need quotes, as their spelling and their text. Most could be taken for syntax.
pub const quoted: List<(Text, Text)> = [
  (`"X"`, "X"),
  (`"_"`, "_"),
  (`""`, ""),
  (`"a "`, "a "),
  (`"a, b"`, "a, b"),
  (`"z). z :- z."`, "z). z :- z."),
  (`"100% \"sure\""`, `100% "sure"`),
  (`"\\"`, `\`),
  (`"\\u000a"`, `\u000a`),
  (`"\u000a"`, "\n"),
  (`"Gödel"`, "Gödel"),
]

pub fn is_variable(argument: Str) -> Bool { argument[0] is 'A'..='Z' | '_' }

// Returns the text of each of a fact's constants.
pub fn Literal.values(self) -> List<Text> {
  @arguments.map(argument => copy (quoted.first_where(each => each.0 == argument)?.1 else argument))
}

pub fn Literal.source(self) -> Text {
  if @arguments.is_empty() { @relation } else { "{@relation}({@arguments.join(", ")})" }
}

// Reads a rule that the program printed for a sample.
pub fn Clause.from_source(line: Str) -> Clause {
  var literals = List<Literal>(), rest = line, is_in_parentheses = false
  while not rest.is_empty() {
    word = rest[..rest.find_in(ascii_set(" ,():-.")) else rest.size]
    token = if quoted.first_where(each => rest.starts_with(each.0)) is some(each) {
      each.0[..]
    } else {
      word
    }

    if token.is_empty() {
      if rest[0] is '(' | ')' { is_in_parentheses = rest[0] == '(' }
    } else if is_in_parentheses {
      literals[literals.size - 1].arguments.push(token)
    } else {
      literals.push(Literal { relation: token, arguments: [] })
    }

    rest = rest[max(token.size, 1)..]
  }

  Clause { head: literals[0], body: literals[1..] }
}

pub fn Sample.source(self) -> Text {
  var text = @facts.map(fact => "{fact.source()}.\n").join("")
  for clause in @clauses {
    text.add("{clause.head.source()} :- {clause.body.map(each => each.source()).join(", ")}.\n")
  }

  text + "?- {@question.source()}.\n"
}

// Variables and their values.
type Binding = List<(Text, Text)>

fn lookup(binding: Binding, argument: Str) -> Str? {
  if not is_variable(argument) { return argument }
  (try binding.first_where(each => each.0 == argument)).1
}

// Returns the binding with what it takes for the arguments to have those values, if they can.
fn unify(arguments: [Text], values: [Text], binding: Binding) -> Binding? {
  var added: Binding = []
  for at, argument in arguments {
    if (lookup(binding, argument) else lookup(added, argument)) is some(value) {
      if value != values[at] { return none }
    } else if argument != "_" {
      added.push((argument, values[at]))
    }
  }

  binding + added
}

// Returns each way to extend one of the bindings so that the clause's condition is among the facts.
// To save time, it forgets the variables that nothing will read.
fn Clause.meet(self, at: Int, bindings: [Binding], facts: Set<Literal>) -> List<Binding> {
  condition = @body[at]
  first = bindings.first() else return []
  is_known = condition.arguments.map(argument => lookup(first, argument) is not none)
  rows = facts.keys()
    .filter(fact => fact.relation == condition.relation)
    .group_by(fact => chosen(fact.arguments, is_known))
  wanted = @head.arguments + @body[at + 1..].flat_map(later => later.arguments)

  var found = Set<Binding>()
  for binding in bindings {
    for row in rows.get(chosen(condition.instance(binding).arguments, is_known)) else continue {
      longer = unify(condition.arguments, row.arguments, binding) else continue
      found.add(longer.filter(each => wanted.has(each.0)))
    }
  }

  found.keys()
}

fn chosen(arguments: [Text], is_chosen: [Bool]) -> List<Text> {
  var kept = List<Text>()
  for at, argument in arguments {
    if is_chosen[at] { kept.push(argument) }
  }

  kept
}

fn Literal.instance(self, binding: Binding) -> Literal {
  arguments = @arguments.map(argument => copy (lookup(binding, argument) else argument))
  Literal { relation: @relation, arguments }
}

// Tries every rule on all the facts, again and again, until nothing new follows.
pub fn Sample.consequences(self) -> Set<Literal> {
  var known = Set.of(@facts)
  loop {
    size_before = known.size
    for clause in @clauses {
      var bindings: List<Binding> = [[]]
      for at in 0..clause.body.size { bindings = clause.meet(at, bindings, known) }
      for binding in bindings { known.add(clause.head.instance(binding)) }
    }

    if known.size == size_before { return known }
  }
}

pub fn Sample.derived_count(self) -> Int { @consequences().size - Set.of(@facts).size }

// A version of a relation has a name such as p/bf.
pub fn version_name(relation: Str, is_known: [Bool]) -> Text {
  "{relation}/{is_known.map(each => if each { "b" } else { "f" }).join("")}"
}

fn is_version(name: Str) -> Bool { name.has('/') }

pub fn relation_of(version: Str) -> Str { version.cut('/').0 }

fn pattern_of(version: Str) -> List<Bool> {
  (version.cut('/').1 else panic("it's a version")).bytes.map(letter => letter == 'b')
}

// Returns the literal under its version's name, if its relation has rules.
fn Sample.in_version(self, literal: Literal, is_known: fn(Text) -> Bool) -> Literal {
  if not @clauses.any(clause => clause.head.relation == literal.relation) { return literal }
  Literal { ..literal, relation: version_name(literal.relation, literal.arguments.map(is_known)) }
}

// Returns the version's own rules, in which each condition names the version that it asks.
fn Sample.clauses_of(self, version: Str, arranges: Bool) -> List<Clause> {
  is_known = pattern_of(version)
  @clauses.filter(written => written.head.relation == relation_of(version)).map(written => {
    clause = if arranges { @arranged(written, is_known) } else { written }
    var seen = chosen(clause.head.arguments, is_known), body = List<Literal>()
    for condition in clause.body {
      body.push(
        @in_version(condition, each => is_variable(each) and each != "_" and seen.has(each))
      )
      seen.extend(condition.arguments)
    }

    Clause { head: Literal { ..clause.head, relation: version }, body }
  })
}

// Returns a sample with a relation for each version that the question reaches. It has no demands,
// so each version derives all that its rules allow. It lacks the rules that the question rules out,
// except where they fit something that may be needed, or more than 100,000 things may be.
pub fn Sample.specialized(self, arranges: Bool) -> Sample {
  question = @in_version(@question, argument => not is_variable(argument))
  needs = @needs(question, arranges)
  are_too_many = needs.size > 100_000
  var sample = Sample { facts: @facts, clauses: [], question }, done = 0
  while sample.versions().get(done) is some(next) {
    version = copy next
    for fact in @facts.filter(each => each.relation == relation_of(version)) {
      sample.facts.push(Literal { ..fact, relation: version })
    }

    for clause in @clauses_of(version, arranges) {
      is_ruled_out =
        relation_of(version) == @question.relation and clause.head.clashes_with(question)
      if not is_ruled_out
          or are_too_many
          or needs.any(need => need.relation == version and not clause.head.clashes_with(need)) {
        sample.clauses.push(clause)
      }
    }

    done += 1
  }

  sample
}

pub fn Literal.clashes_with(self, other: Literal) -> Bool {
  for at, one in @arguments {
    if not is_variable(one)
        and not is_variable(other.arguments[at])
        and one != other.arguments[at] {
      return true
    }
  }

  false
}

// Returns the question and each condition on a version that it leads to, with the constants that
// get that far. Any other argument is `_`.
fn Sample.needs(self, question: Literal, arranges: Bool) -> Set<Literal> {
  var needs = Set<Literal>(), done = 0
  if is_version(question.relation) { needs.add(question.constants_only()) }
  while done < needs.size {
    need = copy needs.key_at(done)
    done += 1
    for clause in @clauses_of(need.relation, arranges) {
      if clause.head.clashes_with(need) { continue }
      var binding: Binding = []
      for at, argument in need.arguments {
        if not is_variable(argument) { binding.push((clause.head.arguments[at], argument)) }
      }

      for condition in clause.body {
        if is_version(condition.relation) {
          needs.add(condition.instance(binding).constants_only())
        }
      }
    }
  }

  needs
}

fn Literal.constants_only(self) -> Literal {
  Literal { ..self, arguments: @arguments.map(argument => copy (lookup([], argument) else "_")) }
}

// Returns a specialized sample's versions, in the order that they're first asked for.
pub fn Sample.versions(self) -> List<Text> {
  asked = [@question] + @clauses.flat_map(clause => clause.body)
  Set.of(asked.map(each => copy each.relation).filter(name => is_version(name))).keys()
}

// Works back from a specialized sample's question, as a person would, and returns all that gets
// asked of its versions. An argument that isn't known is `_`.
pub fn Sample.requests(self, known: Set<Literal>) -> List<Literal> {
  if not is_version(@question.relation) { return [] }

  var requests = Set.of([@question.constants_only()]), done = 0
  while done < requests.size {
    request = copy requests.key_at(done)
    is_known = request.arguments.map(argument => argument != "_")
    for clause in @clauses {
      if clause.head.relation != request.relation { continue }
      given =
        unify(chosen(clause.head.arguments, is_known), chosen(request.arguments, is_known), [])
      var bindings: List<Binding> = [given else continue]
      for at, condition in clause.body {
        if is_version(condition.relation) {
          requests.extend(bindings.map(binding => condition.request(binding)))
        }

        bindings = clause.meet(at, bindings, known)
      }
    }

    done += 1
  }

  requests.keys()
}

// Returns the clause as --arrange should have it, when those of its head's arguments are known.
pub fn Sample.arranged(self, clause: Clause, is_known: [Bool]) -> Clause {
  if @chain_step(clause, is_known) is some(step) { return step }

  demanded = chosen(clause.head.arguments, is_known)
  var body = List<Literal>(), left = copy clause.body
  while not left.is_empty() {
    known = (demanded + body.flat_map(each => each.arguments)).filter(
      argument => is_variable(argument) and argument != "_"
    )
    var best = preferred(
      left,
      each => each.relation == clause.head.relation
        and each.arguments.map(argument => known.has(argument)) == is_known
        and chosen(each.arguments, is_known) == demanded,
    )
    best = preferred(
      best,
      each => each.arguments.any(argument => known.has(argument))
        or not each.arguments.any(argument => is_variable(argument)),
    )
    best = preferred(best, each => not @clauses.any(rule => rule.head.relation == each.relation))
    fewest = best.map(each => each.unknown_count(known)).min()
    best = preferred(best, each => each.unknown_count(known) == fewest)
    body.push(left.remove(left.find(best[0]) else panic("it's one of those left")))
  }

  Clause { head: clause.head, body }
}

// Returns the clause's arranged form if it's a chain's step. To find out, this writes a chain's
// rules, as README.md gives them, with every choice of link and variables, and compares their text.
pub fn Sample.chain_step(self, clause: Clause, is_known: [Bool]) -> Clause? {
  r = clause.head.relation
  own = @clauses.filter(each => each.head.relation == r)
  if own.size != 2 or @facts.any(fact => fact.relation == r) { return none }

  base = try own.first_where(each => each != clause and each.body.size == 1)
  link = base.body[0].relation
  is_base = link != r
    and base.namings(2).any(
      names => base == Clause.from_source("{r}({names.join(", ")}) :- {link}({names.join(", ")}).")
    )
  if not is_base { return none }

  for names in clause.namings(3) {
    (a, b, c) = (names[0], names[1], names[2])
    head = "{r}({a}, {c})"
    for (first, second) in [(r, link), (link, r), (r, r)] {
      (one, other) = ("{first}({a}, {b})", "{second}({b}, {c})")
      if clause == Clause.from_source("{head} :- {one}, {other}.")
          or clause == Clause.from_source("{head} :- {other}, {one}.") {
        if is_known == [false, true] {
          return Clause.from_source("{head} :- {r}({b}, {c}), {link}({a}, {b}).")
        }

        return Clause.from_source("{head} :- {r}({a}, {b}), {link}({b}, {c}).")
      }
    }
  }

  none
}

// Returns each way to list that many different named variables of the clause.
fn Clause.namings(self, count: Int) -> List<List<Text>> {
  if count == 0 { return [[]] }
  variables = Set.of(@body.flat_map(each => each.arguments))
    .keys()
    .filter(argument => is_variable(argument) and argument != "_")
  @namings(count - 1).flat_map(
    names => variables.filter(name => not names.has(name)).map(name => names + [copy name])
  )
}

// Keeps the conditions that meet a preference, unless none does.
fn preferred(conditions: [Literal], meets: fn(Literal) -> Bool) -> List<Literal> {
  if conditions.any(meets) { conditions.filter(meets) } else { conditions }
}

fn Literal.unknown_count(self, known: [Text]) -> Int {
  named = @arguments.filter(each => is_variable(each) and each != "_" and not known.has(each))
  Set.of(named).size + @arguments.count(each => each == "_")
}

// A constant that's written in a condition isn't known.
fn Literal.request(self, binding: Binding) -> Literal {
  arguments = @arguments.map(argument => {
    copy (if is_variable(argument) { lookup(binding, argument) else "_" } else { "_" })
  })

  Literal { relation: @relation, arguments }
}

// Counts the facts that answer a request, once for each pattern that asks for them.
pub fn relevant_count(requests: [Literal], known: Set<Literal>) -> Int {
  patterns = Set.of(
    requests.map(request => (copy request.relation, request.arguments.map(each => each != "_")))
  )
  asked = Set.of(requests)
  patterns.keys().sum(((relation, is_known)) => known.count(fact => {
    fact.relation == relation and asked.has(Literal {
      relation,
      arguments: List.filled_by(is_known.size, at => if is_known[at] {
        copy fact.arguments[at]
      } else {
        "_"
      }),
    })
  }))
}

// Returns the facts that match the literal, sorted by their constants' text.
pub fn Literal.matches_in(self, facts: Set<Literal>) -> List<Literal> {
  facts.keys()
    .filter(
      fact => fact.relation == @relation and unify(@arguments, fact.arguments, []) is not none
    )
    .sorted_by(fact => fact.values())
}

// Returns the constants of each answer, sorted.
pub fn Sample.answers(self) -> List<List<Text>> {
  @question.matches_in(@consequences()).map(fact => fact.values())
}
