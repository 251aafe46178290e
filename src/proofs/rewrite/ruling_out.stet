// Why the rules that are left out aren't missed: each fact that an answer rests on meets a need,
// and a rule that can conclude such a fact stays. None of this runs.
import ../../definitions/arrangement { has_rules, is_arranged, is_used_for }
import ../../definitions/meaning { Assignment, instance, value_of }
import ../../definitions/omission {
  Asking, Needs, are_too_many, arises, arises_from, gives_rise, has_too_many_needs, is_left_out,
  is_question_need, is_ruled_out, value_from,
}
import ../../definitions/relevance { is_condition_pattern, is_question_pattern }
import ../../needs { Need }
import ../../rewrite { Goal }
import ../../syntax { Atom, Program, Rule, Term }
import ./equivalence { is_copy }
import ./promises { full_count, is_version, passes_left_to_right, source_count }

spec fn has_values(row: [[u8]], values: [Text?]) -> Bool {
  row.size == values.size and every at in 0..row.size {
    if values[at] is some(value) { row[at] == value }
  }
}

// The goal's version may be needed for that row.
pub spec fn matters(row: [[u8]], goal: Goal, program: Program, asking: Asking) -> Bool {
  any need: Need {
    need.goal == goal and arises(need, program, asking) and has_values(row, need.values)
  }
}

// Where the head of the goal's rule matters, so does each of its specialized conditions.
pub spec fn passes_on_needs(new: Rule, goal: Goal, program: Program, asking: Asking) -> Bool {
  every assignment: Assignment {
    if matters(instance(new.head.terms, assignment), goal, program, asking) {
      every atom in new.body {
        if atom.relation.role is :specialized(known) {
          matters(
            instance(atom.terms, assignment),
            Goal { name: atom.relation.name, known },
            program,
            asking,
          )
        }
      }
    }
  }
}

pub proof fn first_arises(need: Need, program: Program, asking: Asking) {
  require is_question_need(need, asking.question)
  claim arises(need, program, asking)

  arises_by(need, Needs { items: [] }, program, asking)
}

pub proof fn next_arises(need: Need, next: Need, program: Program, asking: Asking) {
  require arises(need, program, asking), gives_rise(need, next, program, asking.arranges)
  claim arises(next, program, asking)

  prove every earlier: Needs {
    if arises_from(need, earlier.items, program, asking) { arises(next, program, asking) }
  } by {
    longer = earlier.items + [need]
    prove longer[..earlier.items.size] == earlier.items
    arises_by(next, Needs { items: longer }, program, asking)
  }
}

proof fn arises_by(need: Need, earlier: Needs, program: Program, asking: Asking) {
  require arises_from(need, earlier.items, program, asking)
  claim arises(need, program, asking)
}

// A search that has the question's need, and can go no further, has every need.
pub proof fn none_is_missed(
  found: [Need],
  need: Need,
  earlier: [Need],
  program: Program,
  asking: Asking,
) {
  require any first in found { is_question_need(first, asking.question) }
  require every one in found {
    every next: Need {
      if gives_rise(one, next, program, asking.arranges) { found.has(next) }
    }
  }

  require arises_from(need, earlier, program, asking)
  decreases earlier.size
  claim found.has(need)

  if earlier.last() is some(last) {
    none_is_missed(found, last, earlier[..earlier.size - 1], program, asking)
  }
}

pub proof fn too_many_are_found(found: Needs, program: Program, asking: Asking) {
  require are_too_many(found.items, program, asking)
  claim has_too_many_needs(program, asking)
}

pub proof fn not_too_many(found: [Need], program: Program, asking: Asking) {
  require found.size <= 100_000
  require every need: Need {
    if arises(need, program, asking) { found.has(need) }
  }

  claim not has_too_many_needs(program, asking)

  prove every needs: Needs { not are_too_many(needs.items, program, asking) } by {
    if are_too_many(needs.items, program, asking) { pigeonhole(needs.items, need => need, found) }
  }
}

pub proof fn arrangement_is_unique(
  one: Rule,
  other: Rule,
  rule: Rule,
  known: [Bool],
  program: Program,
) {
  require is_arranged(one, rule, known, program), is_arranged(other, rule, known, program)
  claim one == other
}

pub proof fn answer_matters(goal: Goal, program: Program, asking: Asking, assignment: Assignment) {
  require goal.name == asking.question.relation.name,
    is_question_pattern(goal.known, asking.question)
  claim matters(instance(asking.question.terms, assignment), goal, program, asking)

  need = Need { goal, values: asking.question.terms.map(term => value_from(term, [], [])) }
  first_arises(need, program, asking)
}

pub proof fn needed_rule_stays(
  head: Atom,
  goal: Goal,
  program: Program,
  asking: Asking,
  assignment: Assignment,
) {
  require head.relation.name == goal.name,
    matters(instance(head.terms, assignment), goal, program, asking)
  claim not is_left_out(head, goal, program, asking)
}

proof fn value_is_right(term: Term, head: [Term], values: [Text?], assignment: Assignment) {
  require has_values(instance(head, assignment), values)
  decreases head.size
  claim if value_from(term, head, values) is some(value) { value_of(term, assignment) == value }

  if head.size > 0 { value_is_right(term, head[1..], values[1..], assignment) }
}

// `new` is the goal's copy of the rule.
pub proof fn copy_passes_on_needs(
  new: Rule,
  rule: Rule,
  goal: Goal,
  program: Program,
  derived: Set<Text>,
  asking: Asking,
) {
  require every name: Text { derived.has(name) == has_rules(program, name) }
  require is_used_for(rule, goal.known, program, asking.arranges)
  require is_version(new.head.relation, goal),
    is_copy(new, rule, derived),
    passes_left_to_right(new.body)
  claim passes_on_needs(new, goal, program, asking)

  prove every assignment: Assignment {
    every need: Need {
      every at in 0..rule.body.size {
        if need.goal == goal
            and arises(need, program, asking)
            and has_values(instance(rule.head.terms, assignment), need.values)
            and new.body[at + 1].relation.role is :specialized(known) {
          matters(
            instance(rule.body[at].terms, assignment),
            Goal { name: rule.body[at].relation.name, known },
            program,
            asking,
          )
        }
      }
    }
  } by {
    if new.body[at + 1].relation.role is :specialized(pattern) {
      condition_matters(rule, at, pattern, need, program, asking, assignment)
    }
  }
}

proof fn condition_matters(
  rule: Rule,
  at: Int,
  known: List<Bool>,
  need: Need,
  program: Program,
  asking: Asking,
  assignment: Assignment,
) {
  require is_used_for(rule, need.goal.known, program, asking.arranges),
    rule.head.relation.name == need.goal.name
  require arises(need, program, asking),
    has_values(instance(rule.head.terms, assignment), need.values)
  require is_condition_pattern(known, rule, need.goal.known, at),
    has_rules(program, rule.body[at].relation.name)
  claim matters(
    instance(rule.body[at].terms, assignment),
    Goal { name: rule.body[at].relation.name, known },
    program,
    asking,
  )

  atom = rule.body[at]
  next = Need {
    goal: Goal { name: atom.relation.name, known },
    values: atom.terms.map(term => value_from(term, rule.head.terms, need.values)),
  }

  next_arises(need, next, program, asking)
  prove every term in atom.terms {
    if value_from(term, rule.head.terms, need.values) is some(value) {
      value_of(term, assignment) == value
    }
  } by {
    value_is_right(term, rule.head.terms, need.values, assignment)
  }
}

spec fn is_unused(name: [u8], program: Program) -> Bool {
  every rule in program.rules {
    every atom in rule.body { atom.relation.name != name }
  }
}

// If no condition uses the asked relation, only the question needs anything of it.
pub proof fn only_question_is_needed(program: Program, asking: Asking) {
  claim if is_unused(asking.question.relation.name, program)
      and not has_too_many_needs(program, asking) {
    every head: Atom {
      every goal: Goal {
        if is_ruled_out(head, asking.question) { is_left_out(head, goal, program, asking) }
      }
    }
  }

  if not is_unused(asking.question.relation.name, program) { return }
  prove every need: Need {
    every rule: Rule {
      if is_used_for(rule, need.goal.known, program, asking.arranges) {
        every atom in rule.body { atom.relation.name != asking.question.relation.name }
      }
    }
  }

  prove every need: Need {
    every earlier: Needs {
      if need.goal.name == asking.question.relation.name
          and arises_from(need, earlier.items, program, asking) {
        is_question_need(need, asking.question)
      }
    }
  }
}

// With too many needs, or a question that has no constants, every version has all of its rules.
pub proof fn nothing_is_left_out(program: Program, asking: Asking) {
  claim if has_too_many_needs(program, asking)
      or every term in asking.question.terms { term is :variable(_) } {
    every goal: Goal {
      source_count(program, goal, asking) == full_count(program, goal)
    }
  }
}
