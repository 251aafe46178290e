// Arranges a rule for the arguments that its demand knows, as --arrange asks.
import ./chains { from_known_end }
import ./definitions/arrangement { Placing, is_arranged }
import ./inquiry { Inquiry }
import ./proofs/rewrite/promises { is_demand_for }
import ./rewrite { demand }
import ./syntax { Atom, Pattern, Rule, Term }

// Returns the rule as it's arranged for that pattern, or none if rules are used as they're written.
// A copy of the written one would slow down a search through 100,000 needs.
pub fn arrange(rule: Rule, known: Pattern, inquiry: Inquiry) -> Rule? {
  proved require known.size == rule.head.terms.size
  claim (result is not none) == inquiry.arranges
  claim if result is some(new) { is_arranged(new, rule, known, inquiry.program) }

  if not inquiry.arranges { return none }
  if inquiry.links.get(rule.head.relation.name) is some(link) {
    from_known_end(rule, link, known)
  } else {
    in_preferred_order(rule, known, inquiry)
  }
}

// Places the conditions one at a time.
fn in_preferred_order(rule: Rule, known: Pattern, inquiry: Inquiry) -> Rule {
  spec program = inquiry.program
  proved require known.size == rule.head.terms.size
  claim terminates
  claim never panics
  claim result.head == rule.head, result.names == rule.names
  claim result.body == Placing { head: rule.head, known, placed: [] }.completed(rule.body, program)

  own = demand(rule.head, known)
  var supplied = Set.of(own.terms), left = copy rule.body, body = List<Atom>()
  while not left.is_empty() {
    decreases left.size
    invariant body.size + left.size == rule.body.size
    invariant every term: Term {
      supplied.has(term) == (own.terms.has(term) or any atom in body { atom.terms.has(term) })
    }

    invariant Placing { head: rule.head, known, placed: body }.completed(left, program)
      == Placing { head: rule.head, known, placed: [] }.completed(rule.body, program)

    spec placing = Placing { head: rule.head, known, placed: body }
    prove is_kept_as(placing, own, supplied)

    // Of those that tie, this finds the one that was written first.
    best = left.find_min_by(atom => rank(atom, own, supplied, inquiry.derived))
      else panic("a condition is left")
    prove every at in 0..left.size { not placing.prefers(left[at], left[best], program) }
    prove every at in 0..best { placing.prefers(left[best], left[at], program) }
    prove left.find_where(atom => not left.any(other => placing.prefers(other, atom, program)))
      == best
    next = left.remove(best)
    supplied.extend(next.terms)
    body.push(next)
  }

  Rule { ..rule, body }
}

// Has a part for each preference, and the lowest goes first. `own` is the rule's demand, and
// `supplied` has its terms and those of the conditions that are placed.
fn rank(atom: Atom, own: Atom, supplied: Set<Term>, derived: Set<Text>) -> (Bool, Bool, Bool, Int) {
  claim every placing: Placing {
    if is_kept_as(placing, own, supplied) {
      result.0 == not placing.asks_for_own_demand(atom)
        and result.1 == not placing.is_joined_to(atom)
        and result.3 == placing.unknown_count(atom)
    }
  }

  claim result.2 == derived.has(atom.relation.name)

  known = atom.terms.map(term => term is :variable(_) and supplied.has(term))
  unknown = Set.of(atom.terms.filter(term => term is :variable(_) and not supplied.has(term)))
  (
    demand(atom, known) != own,
    not (known.has(true) or unknown.is_empty()),
    derived.has(atom.relation.name),
    unknown.size,
  )
}

spec fn is_kept_as(placing: Placing, own: Atom, supplied: Set<Term>) -> Bool {
  is_demand_for(own, placing.head, placing.known) and every term: Term {
    placing.knows(term) == (term is :variable(_) and supplied.has(term))
  }
}
