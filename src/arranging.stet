// Arranges a rule for the arguments that its demand knows, as --arrange asks.
import ./chains { from_known_end }
import ./rewrite { demand }
import ./syntax { Atom, Pattern, Relation, Rule, Term }

// `link` is the link of the rule's relation, if that's a chain. `derived` names the relations that
// have rules.
pub fn arrange(rule: Rule, known: Pattern, link: Relation?, derived: Set<Text>) -> Rule {
  if link is some(relation) { return from_known_end(rule, relation, known) }
  in_preferred_order(rule, known, derived)
}

// Places the conditions one at a time.
fn in_preferred_order(rule: Rule, known: Pattern, derived: Set<Text>) -> Rule {
  own = demand(rule.head, known)
  var supplied = Set.of(own.terms), left = copy rule.body, body = List<Atom>()
  while not left.is_empty() {
    // Of those that tie, this finds the one that was written first.
    best =
      left.find_min_by(atom => rank(atom, own, supplied, derived)) else panic("a condition is left")
    next = left.remove(best)
    supplied.extend(next.terms)
    body.push(next)
  }

  Rule { ..rule, body }
}

// Has a part for each preference, and the lowest goes first. `own` is the rule's demand, and
// `supplied` has its terms and those of the conditions that are placed.
fn rank(atom: Atom, own: Atom, supplied: Set<Term>, derived: Set<Text>) -> (Bool, Bool, Bool, Int) {
  known = atom.terms.map(term => term is :variable(_) and supplied.has(term))
  unknown = Set.of(atom.terms.filter(term => term is :variable(_) and not supplied.has(term)))
  (
    demand(atom, known) != own,
    not (known.has(true) or unknown.is_empty()),
    derived.has(atom.relation.name),
    unknown.size,
  )
}
