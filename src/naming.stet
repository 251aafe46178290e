// Chooses the names under which the rewrite's helper relations are printed.
import ./rewrite { Goal }
import ./syntax { Pattern, Program, Question, Relation }

pub type Naming { helpers: Map<Relation, Text> = Map() }

// Each name differs from the others, and from every relation that the user mentions.
pub fn Naming.new(program: Program, question: Question, goals: [Goal]) -> Naming {
  var taken = Set<Text>(), naming = Naming {}
  taken.add(question.atom.relation.name)
  for fact in program.facts { taken.add(fact.name) }
  for rule in program.rules {
    taken.add(rule.head.relation.name)
    for atom in rule.body { taken.add(atom.relation.name) }
  }

  for goal in goals {
    stem = "{goal.name}_{letters(goal.known)}"
    naming.helpers[Relation { name: goal.name, role: :specialized(goal.known) }] =
      reserve(stem, edit taken)
    naming.helpers[Relation { name: goal.name, role: :demand(goal.known) }] =
      reserve("demand_{stem}", edit taken)
  }

  naming
}

pub fn Naming.name_of(self, relation: Relation) -> Text {
  if relation.role is :plain { relation.name } else { @helpers[relation] }
}

// The usual notation has b for a known (bound) argument, and f for a free one.
fn letters(known: Pattern) -> Text {
  if known.is_empty() { return "0" }
  known.map(is_known => if is_known { "b" } else { "f" }).join("")
}

fn reserve(wanted: Str, edit taken: Set<Text>) -> Text {
  var name = copy wanted, attempt = 1
  while taken.has(name) {
    attempt += 1
    name = "{wanted}_{attempt}"
  }

  taken.add(name)
  name
}
