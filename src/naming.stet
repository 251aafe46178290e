// Chooses the names under which the rewrite's helper relations are printed.
import ./proofs/rewrite/vocabulary { has_name, is_in_use, is_mentioned }
import ./rewrite { Goal }
import ./syntax { Pattern, Program, Question, Relation }

pub type Naming { helpers: Map<Relation, Text> = Map() }

pub fn Naming.new(program: Program, question: Question, goals: [Goal]) -> Naming {
  claim terminates
  claim never panics

  // Every relation in use has a name, and no two of them have the same one.
  claim every relation: Relation {
    if is_in_use(relation, program, question, goals) { result.knows(relation) }
  }

  claim every one: Relation {
    every other: Relation {
      if is_in_use(one, program, question, goals)
          and is_in_use(other, program, question, goals)
          and one != other {
        result.name_of(one) != result.name_of(other)
      }
    }
  }

  var taken = mentioned_names(program, question), naming = Naming {}
  spec mentioned = taken
  for at, goal in goals {
    invariant every name in mentioned { taken.has(name) }
    invariant every _, name in naming.helpers { taken.has(name) and not mentioned.has(name) }
    invariant are_named_apart(naming.helpers)
    invariant every done in goals[..at] {
      naming.helpers.has(Relation { name: done.name, role: :specialized(done.known) })
        and naming.helpers.has(Relation { name: done.name, role: :demand(done.known) })
    }

    stem = "{goal.name}_{letters(goal.known)}"
    naming.helpers[Relation { name: goal.name, role: :specialized(goal.known) }] =
      reserve(stem, edit taken)
    naming.helpers[Relation { name: goal.name, role: :demand(goal.known) }] =
      reserve("demand_{stem}", edit taken)
  }

  naming
}

spec fn are_named_apart(helpers: Map<Relation, Text>) -> Bool {
  every one, name in helpers {
    every other, other_name in helpers { one == other or name != other_name }
  }
}

fn mentioned_names(program: Program, question: Question) -> Set<Text> {
  claim every name: Text { result.has(name) == is_mentioned(name, program, question) }

  var names = Set<Text>()
  names.add(question.atom.relation.name)
  for fact in program.facts { names.add(fact.name) }
  for at, rule in program.rules {
    invariant every name: Text {
      names.has(name)
        == (question.atom.relation.name == name
          or (any fact in program.facts { fact.name == name })
          or any earlier in program.rules[..at] { has_name(earlier, name) })
    }

    names.add(rule.head.relation.name)
    names.extend(rule.body.map(atom => copy atom.relation.name))
  }

  names
}

pub spec fn Naming.knows(self, relation: Relation) -> Bool {
  relation.role is :plain or @helpers.has(relation)
}

pub fn Naming.name_of(self, relation: Relation) -> Text {
  proved require @knows(relation)
  claim never panics
  claim if relation.role is :plain { result == relation.name }

  if relation.role is :plain { relation.name } else { @helpers[relation] }
}

// The usual notation has b for a known (bound) argument, and f for a free one.
fn letters(known: Pattern) -> Text {
  if known.is_empty() { return "0" }
  known.map(is_known => if is_known { "b" } else { "f" }).join("")
}

fn reserve(wanted: Str, edit taken: Set<Text>) -> Text {
  claim not (old taken).has(result)
  claim every name: Text { taken.has(name) == (name == result or (old taken).has(name)) }

  var name = copy wanted, attempt = 1
  while taken.has(name) {
    decreases taken.size + 2 - attempt
    invariant attempt >= 1, attempt == 1 or name == numbered(wanted, attempt)

    // Each failed attempt is another name that's taken.
    invariant every earlier in 2..attempt { taken.keys().has(numbered(wanted, earlier)) }

    proof attempts_are_bounded(wanted, attempt, taken.keys())
    attempt += 1
    name = "{wanted}_{attempt}"
  }

  taken.add(name)
  name
}

spec fn numbered(wanted: [u8], attempt: Int) -> [u8] { wanted + "_" + signed_decimal(attempt) }

// Each attempt gives a different name, so there can't be more that fail than names that are taken.
proof fn attempts_are_bounded(wanted: [u8], count: Int, taken: [[u8]]) {
  require every attempt in 2..count { taken.has(numbered(wanted, attempt)) }
  claim count - 2 <= taken.size

  pigeonhole(range_list(2, count), attempt => numbered(wanted, attempt), taken)
}
