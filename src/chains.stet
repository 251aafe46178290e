// Finds the relations that only follow a link again and again, which can be done from either end.
import ./definitions/arrangement { is_arranged_step, is_base, is_step, is_step_through, link_of }
import ./syntax { Atom, Pattern, Program, Relation, Rule, Term }

// Returns the link of each relation that's a chain. `stored` names the relations that have facts.
pub fn chain_links(program: Program, stored: Set<Text>) -> Map<Text, Relation> {
  claim every name: Text {
    if stored.has(name) == program.facts.any(fact => fact.name == name) {
      result.get(name) == link_of(program, name)
    }
  }

  var links = Map<Text, Relation>()
  for name, rules in program.rules.group_by(rule => copy rule.head.relation.name) {
    if not stored.has(name) and chain_link(rules) is some(link) { links[name] = link }
  }

  links
}

// Returns the link if a relation's rules are just a base and a step, in either order.
fn chain_link(rules: [Rule]) -> Relation? {
  [one, other] = rules else return none
  shared_link(one, other) else shared_link(other, one)
}

// Returns the link if `base` is `r(A, B) :- link(A, B).` and `step` is a step along that link.
fn shared_link(base: Rule, step: Rule) -> Relation? {
  claim result
    == if base.body.first() is some(first)
        and is_base(base, first.relation)
        and is_step(step, first.relation) {
          some(first.relation)
        } else {
          none
        }

  [condition] = base.body else return none
  [a, b] = base.head.terms else return none
  link = condition.relation
  is_plain_link =
    link != base.head.relation and condition.terms == base.head.terms and are_apart(a, b)
  if is_plain_link and middle_of(step, link) is not none { link } else { none }
}

// Returns B if the rule is a step from A through B to C, with its conditions in either order.
fn middle_of(rule: Rule, link: Relation) -> Term? {
  claim if result is some(b) { is_step_through(rule, link, b) } else { not is_step(rule, link) }

  [one, other] = rule.body else return none
  joined_at(rule.head, one, other, link) else joined_at(rule.head, other, one, link)
}

fn joined_at(head: Atom, first: Atom, second: Atom, link: Relation) -> Term? {
  [a, c] = head.terms else return none
  [start, b] = first.terms else return none
  [middle, end] = second.terms else return none
  own = head.relation
  is_joined = start == a
    and middle == b
    and end == c
    and are_apart(a, b)
    and are_apart(b, c)
    and are_apart(a, c)
    and [(own, link), (link, own), (own, own)].has((first.relation, second.relation))
  if is_joined { b } else { none }
}

fn are_apart(one: Term, other: Term) -> Bool {
  one is :variable(_) and other is :variable(_) and one != other
}

// Returns a chain's rule as it's run for that pattern. The step then grows from an end that's
// known, and the other rule has nothing to arrange.
pub fn from_known_end(rule: Rule, link: Relation, known: Pattern) -> Rule {
  claim result.head == rule.head, result.names == rule.names
  claim if is_step(rule, link) {
    is_arranged_step(result, rule, link, known)
  } else {
    result.body == rule.body
  }

  b = middle_of(rule, link) else return rule
  (own, a, c) = (rule.head.relation, rule.head.terms[0], rule.head.terms[1])
  body: List<Atom> = if known == [false, true] {
    [Atom { relation: own, terms: [b, c] }, Atom { relation: link, terms: [a, b] }]
  } else {
    [Atom { relation: own, terms: [a, b] }, Atom { relation: link, terms: [b, c] }]
  }

  Rule { ..rule, body }
}
