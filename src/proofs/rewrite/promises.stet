// The words in which rewrite.stet makes its claims. None of this runs.
import ../../definitions/arrangement { is_used_for }
import ../../definitions/omission { Asking, is_left_out }
import ../../definitions/relevance { is_rule_for, is_supplied, known_only }
import ../../rewrite { Goal }
import ../../syntax { Atom, Program, Relation, Rule }

pub spec fn is_demand_for(asked: Atom, atom: Atom, known: [Bool]) -> Bool {
  asked.relation.name == atom.relation.name
    and asked.relation.role is :demand(pattern)
    and pattern == known
    and asked.terms == known_only(atom.terms, known)
}

// A specialized condition's known arguments are just those that the earlier conditions supply.
pub spec fn knows_what_is_supplied(atom: Atom, earlier: [Atom]) -> Bool {
  if atom.relation.role is :specialized(known) {
    known.size == atom.terms.size
      and every at in 0..known.size { known[at] == is_supplied(atom.terms[at], earlier) }
  }
}

pub spec fn passes_left_to_right(body: [Atom]) -> Bool {
  every at in 0..body.size { knows_what_is_supplied(body[at], body[..at]) }
}

// A specialized rule begins with its demand, which supplies the head's known arguments and no
// others.
pub spec fn starts_with_demand(rule: Rule) -> Bool {
  if rule.head.relation.role is :specialized(known) {
    known.size == rule.head.terms.size
      and rule.body.size > 0
      and is_demand_for(rule.body[0], rule.head, known)
  }
}

// A demand is never for a value that nothing has supplied.
pub spec fn demands_only_values(rule: Rule) -> Bool {
  if rule.head.relation.role is :demand(_) {
    every term in rule.head.terms { term is :constant(_) or is_supplied(term, rule.body) }
  }
}

pub spec fn respects_known(rule: Rule) -> Bool {
  starts_with_demand(rule) and passes_left_to_right(rule.body) and demands_only_values(rule)
}

pub spec fn is_version(relation: Relation, goal: Goal) -> Bool {
  relation.name == goal.name and relation.role is :specialized(known) and known == goal.known
}

pub spec fn is_demand_of(relation: Relation, goal: Goal) -> Bool {
  relation.name == goal.name and relation.role is :demand(known) and known == goal.known
}

// The number of rules that have the goal's specialized relation as their head.
pub spec fn version_rule_count(rules: [Rule], goal: Goal) -> Int {
  rules.count(rule => is_version(rule.head.relation, goal))
}

pub spec fn stays_in(rule: Rule, goal: Goal, program: Program, asking: Asking) -> Bool {
  is_rule_for(rule, goal) and not is_left_out(rule.head, goal, program, asking)
}

pub spec fn should_stay(new: Rule, program: Program, asking: Asking) -> Bool {
  if new.head.relation.role is :specialized(known) {
    not is_left_out(new.head, Goal { name: new.head.relation.name, known }, program, asking)
  }
}

// One for each of the user's rules that stays in the goal's version, and one for all of its facts.
pub spec fn source_count(program: Program, goal: Goal, asking: Asking) -> Int {
  program.rules.count(rule => stays_in(rule, goal, program, asking))
    + if program.facts.any(fact => fact.name == goal.name) { 1 } else { 0 }
}

// The same, if no rule were left out.
pub spec fn full_count(program: Program, goal: Goal) -> Int {
  program.rules.count(rule => is_rule_for(rule, goal))
    + if program.facts.any(fact => fact.name == goal.name) { 1 } else { 0 }
}

pub spec fn are_distinct(goals: [Goal]) -> Bool {
  every i in 0..goals.size {
    every j in 0..i { goals[j] != goals[i] }
  }
}

// If the relation is a demand, it's for one of the goals.
pub spec fn is_among(relation: Relation, goals: [Goal]) -> Bool {
  if relation.role is :demand(known) { goals.has(Goal { name: relation.name, known }) }
}

pub spec fn passes_on_facts(new: Rule) -> Bool {
  new.body.size == 2
    and starts_with_demand(new)
    and new.body[1].relation == Relation { name: new.head.relation.name }
    and new.body[1].terms == new.head.terms
    and every at in 0..new.head.terms.size {
      new.head.terms[at] is :variable(number) and number == at
    }
}

// After its demand, the new rule has the rule's conditions in their order, with the same variables.
pub spec fn mirrors(new: Rule, rule: Rule) -> Bool {
  new.head.relation.name == rule.head.relation.name
    and new.head.terms == rule.head.terms
    and new.names == rule.names
    and new.body.size == rule.body.size + 1
    and every at, atom in rule.body {
      new.body[at + 1].relation.name == atom.relation.name and new.body[at + 1].terms == atom.terms
    }
}

// A specialized rule passes on given facts, or else is one of the user's as it's used for its
// pattern.
pub spec fn keeps_arrangement(new: Rule, program: Program, arranges: Bool) -> Bool {
  if new.head.relation.role is :specialized(known) {
    passes_on_facts(new) or any rule: Rule {
      is_used_for(rule, known, program, arranges) and mirrors(new, rule)
    }
  }
}

// The new rule demands a specialized condition of the body, given all the conditions before it.
pub spec fn is_cut_from(new: Rule, body: [Atom]) -> Bool {
  at = new.body.size
  at < body.size
    and new.body == body[..at]
    and body[at].relation.role is :specialized(known)
    and is_demand_for(new.head, body[at], known)
}

// If the new rule is a demand, it's for a condition of one of the specialized rules.
pub spec fn has_owner(new: Rule, out: [Rule]) -> Bool {
  if new.head.relation.role is :demand(_) {
    any owner in out {
      owner.head.relation.role is :specialized(_) and is_cut_from(new, owner.body)
    }
  }
}
