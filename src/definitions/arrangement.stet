// What it means to arrange a rule for a pattern, for claims. It shares no code with the arranging
// itself, and none of it runs.
import ../syntax { Atom, Program, Relation, Rule, Term }
import ./relevance { is_supplied, known_only }

pub spec fn has_rules(program: Program, name: [u8]) -> Bool {
  any rule in program.rules { rule.head.relation.name == name }
}

pub spec fn is_pair(atom: Atom, relation: Relation, start: Term, end: Term) -> Bool {
  atom.relation == relation
    and atom.terms.size == 2
    and atom.terms[0] == start
    and atom.terms[1] == end
}

spec fn are_different_variables(one: Term, other: Term) -> Bool {
  one is :variable(_) and other is :variable(_) and one != other
}

// The rule's head is `r(A, C)`.
spec fn has_open_head(rule: Rule) -> Bool {
  rule.head.terms.size == 2 and are_different_variables(rule.head.terms[0], rule.head.terms[1])
}

// The rule is `r(A, B) :- link(A, B).`
pub spec fn is_base(rule: Rule, link: Relation) -> Bool {
  has_open_head(rule)
    and link != rule.head.relation
    and rule.body.size == 1
    and is_pair(rule.body[0], link, rule.head.terms[0], rule.head.terms[1])
}

// The rule is `r(A, C) :- first(A, B), second(B, C).`, with its conditions in either order.
pub spec fn has_form(rule: Rule, first: Relation, second: Relation, b: Term) -> Bool {
  if not has_open_head(rule) or rule.body.size != 2 { return false }
  (a, c) = (rule.head.terms[0], rule.head.terms[1])
  are_different_variables(a, b)
    and are_different_variables(b, c)
    and (is_pair(rule.body[0], first, a, b) and is_pair(rule.body[1], second, b, c)
      or is_pair(rule.body[1], first, a, b) and is_pair(rule.body[0], second, b, c))
}

pub spec fn is_step_through(rule: Rule, link: Relation, b: Term) -> Bool {
  own = rule.head.relation
  has_form(rule, own, link, b) or has_form(rule, link, own, b) or has_form(rule, own, own, b)
}

pub spec fn is_step(rule: Rule, link: Relation) -> Bool {
  any b: Term { is_step_through(rule, link, b) }
}

// Returns the relation's link if it's a chain: it has no given facts, and just a base and a step.
pub spec fn link_of(program: Program, name: [u8]) -> Relation? {
  own = program.rules.filter(rule => rule.head.relation.name == name)
  if own.size != 2 or any fact in program.facts { fact.name == name } { return none }
  (base, step) = if own[0].body.size == 1 { (own[0], own[1]) } else { (own[1], own[0]) }
  link = (try base.body.first()).relation
  if is_base(base, link) and is_step(step, link) { link } else { none }
}

// `new` has the conditions that a chain's step is given for that pattern.
pub spec fn is_arranged_step(new: Rule, rule: Rule, link: Relation, known: [Bool]) -> Bool {
  own = rule.head.relation
  any b: Term {
    is_step_through(rule, link, b)
      and new.body.size == 2
      and if known == [false, true] {
        is_pair(new.body[0], own, b, rule.head.terms[1])
          and is_pair(new.body[1], link, rule.head.terms[0], b)
      } else {
        is_pair(new.body[0], own, rule.head.terms[0], b)
          and is_pair(new.body[1], link, b, rule.head.terms[1])
      }
  }
}

// The demand for a rule's head, and the conditions that have been placed after it.
pub spec data Placing { head: Atom, known: List<Bool>, placed: List<Atom> }

pub spec fn Placing.knows(self, term: Term) -> Bool {
  term is :variable(_) and known_only(@head.terms, @known).has(term) or is_supplied(term, @placed)
}

pub spec fn Placing.asks_for_own_demand(self, atom: Atom) -> Bool {
  atom.relation.name == @head.relation.name
    and atom.terms.map(term => @knows(term)) == @known
    and known_only(atom.terms, @known) == known_only(@head.terms, @known)
}

pub spec fn Placing.is_joined_to(self, atom: Atom) -> Bool {
  (any term in atom.terms { @knows(term) }) or every term in atom.terms { term is :constant(_) }
}

pub spec fn Placing.unknown_count(self, atom: Atom) -> Int {
  Set.of(atom.terms.filter(term => term is :variable(_) and not @knows(term))).size
}

// Each preference only breaks the ties of those before it.
pub spec fn Placing.prefers(self, one: Atom, other: Atom, program: Program) -> Bool {
  if @asks_for_own_demand(one) != @asks_for_own_demand(other) { return @asks_for_own_demand(one) }
  if @is_joined_to(one) != @is_joined_to(other) { return @is_joined_to(one) }
  if has_rules(program, one.relation.name) != has_rules(program, other.relation.name) {
    return not has_rules(program, one.relation.name)
  }

  @unknown_count(one) < @unknown_count(other)
}

// Returns the whole order. Next is always the first of those left that no other is preferred to.
pub spec fn Placing.completed(self, left: [Atom], program: Program) -> [Atom] {
  decreases left.size
  claim every atom: Atom { result.has(atom) == (@placed.has(atom) or left.has(atom)) }

  at = left.find_where(atom => not left.any(other => @prefers(other, atom, program)))
    else return @placed + left
  Placing { ..self, placed: @placed + [left[at]] }.completed(left.without(at), program)
}

pub spec fn is_arranged(new: Rule, rule: Rule, known: [Bool], program: Program) -> Bool {
  opaque
  new.head == rule.head
    and new.names == rule.names
    and if link_of(program, rule.head.relation.name) is some(link) {
      if is_step(rule, link) {
        is_arranged_step(new, rule, link, known)
      } else {
        new.body == rule.body
      }
    } else {
      new.body == Placing { head: rule.head, known, placed: [] }.completed(rule.body, program)
    }
}

// The rule is one of the user's, as it's used for that pattern with or without --arrange.
pub spec fn is_used_for(rule: Rule, known: [Bool], program: Program, arranges: Bool) -> Bool {
  any written in program.rules {
    if arranges { is_arranged(rule, written, known, program) } else { rule == written }
  }
}
