// Finds the rules that the question rules out. A condition may ask the same relation for other
// constants than the question does, so such a rule is only left out where nothing may need it.
import ./arranging { arrange }
import ./chains { chain_link }
import ./rewrite { Goal, specialize }
import ./syntax { Atom, Program, Relation, Rule, Term }

// The facts of a goal that have these constants. An argument that has none may be anything.
pub data Need { goal: Goal, values: List<Text?> }

pub type Omissions { asked: Need, needs: Set<Need> }

// `goal` is the question's. `derived` names the relations that have rules, and `stored` those that
// have facts.
pub fn Omissions.new(
  program: Program,
  question: Atom,
  goal: Goal,
  derived: Set<Text>,
  stored: Set<Text>,
  arranges: Bool,
) -> Omissions {
  asked = Need { goal, values: question.terms.map(term => constant_in(term)) }
  if not program.rules.any(rule => asked.rules_out(rule.head)) {
    return Omissions { asked, needs: Set() }
  }

  var needs = Set.of([asked]), done = 0
  while done < needs.size {
    needs.extend(next_needs(needs.key_at(done), program, derived, stored, arranges))
    done += 1
  }

  Omissions { asked, needs }
}

// Returns whether the rule with that head is left out of the goal's version.
pub fn Omissions.has(self, head: Atom, goal: Goal) -> Bool {
  @asked.rules_out(head) and not @needs.any(need => need.goal == goal and need.fits(head))
}

// Returns what the conditions need, in each rule that fits the need.
fn next_needs(
  need: Need,
  program: Program,
  derived: Set<Text>,
  stored: Set<Text>,
  arranges: Bool,
) -> List<Need> {
  goal = need.goal
  link: Relation? = if arranges { chain_link(goal.name, program, stored) } else { none }
  var found = List<Need>()
  for rule in program.rules {
    if not need.fits(rule.head) { continue }
    source = if arranges {
      arrange(rule, goal.known, link, derived, proof_only(program))
    } else {
      rule
    }

    for atom in specialize(source, goal.known, derived).body {
      :specialized(known) = atom.relation.role else continue
      values = atom.terms.map(term => need.value_for(term, rule.head))
      found.push(Need { goal: Goal { name: atom.relation.name, known }, values })
    }
  }

  found
}

fn Need.fits(self, head: Atom) -> Bool { @is_about(head) and not @differs_from(head) }

fn Need.rules_out(self, head: Atom) -> Bool { @is_about(head) and @differs_from(head) }

fn Need.is_about(self, head: Atom) -> Bool {
  head.relation.name == @goal.name and head.terms.size == @values.size
}

fn Need.differs_from(self, head: Atom) -> Bool {
  for at, term in head.terms {
    if term is :constant(text) and @values[at] is some(value) and text != value { return true }
  }

  false
}

// Returns the constant that a condition's term has to be, where the rule's head meets the need.
fn Need.value_for(self, term: Term, head: Atom) -> Text? {
  if term is :constant(text) { return text }
  for at, other in head.terms {
    if other == term and @values[at] is some(value) { return value }
  }

  none
}

fn constant_in(term: Term) -> Text? {
  if term is :constant(text) { text } else { none }
}
