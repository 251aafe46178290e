// The proof that rules with the shape of a magic sets rewrite give the original rules' answers.
// It doesn't depend on which arguments were taken to be known. None of this runs.
//
// `out` is the rewritten rules, and `derived` has the name of each relation that has rules.
import ./meaning {
  Assignment, Derivation, Step, are_shown, concludes, follows, given_follows, holds, instance,
  is_given, is_shown, is_valid, rule_applies,
}
import ./promises { is_demand_for, is_rule_for, is_version, known_only, starts_with_demand }
import ./rewrite { Goal }
import ./syntax { Atom, Program, Relation, Rule, Term }

pub spec fn stands_for(new: Atom, atom: Atom, derived: Set<Text>) -> Bool {
  new.terms == atom.terms
    and new.relation.name == atom.relation.name
    and if derived.has(atom.relation.name) {
      new.relation.role is :specialized(known) and known.size == atom.terms.size
    } else {
      new.relation.role is :plain
    }
}

pub spec fn is_copy(new: Rule, rule: Rule, derived: Set<Text>) -> Bool {
  new.head.terms == rule.head.terms
    and new.head.relation.name == rule.head.relation.name
    and starts_with_demand(new)
    and new.body.size == rule.body.size + 1
    and every at in 0..rule.body.size { stands_for(new.body[at + 1], rule.body[at], derived) }
}

pub spec fn passes_on_facts(new: Rule) -> Bool {
  new.body.size == 2
    and starts_with_demand(new)
    and new.body[1].relation == Relation { name: new.head.relation.name }
    and new.body[1].terms == new.head.terms
    and every at in 0..new.head.terms.size {
      new.head.terms[at] is :variable(number) and number == at
    }
}

// The rule concludes nothing that the user's rules wouldn't, apart from demands.
pub spec fn is_faithful(new: Rule, rules: [Rule], derived: Set<Text>) -> Bool {
  match new.head.relation.role {
    :plain | :partial(_) => false
    :demand(_) => true
    :specialized(_) => passes_on_facts(new) or any rule in rules { is_copy(new, rule, derived) }
  }
}

// If the body's condition is specialized, it's in demand wherever those before it hold.
pub spec fn asks_for(out: [Rule], body: [Atom], at: Int) -> Bool {
  if 0 <= at < body.size and body[at].relation.role is :specialized(known) {
    is_demand_for(body[0], body[at], known) or any rule in out {
      is_demand_for(rule.head, body[at], known) and rule.body == body[..at]
    }
  }
}

spec fn is_usable_copy(out: [Rule], new: Rule, goal: Goal, rule: Rule, derived: Set<Text>) -> Bool {
  is_version(new.head.relation, goal)
    and is_copy(new, rule, derived)
    and every at in 0..new.body.size { asks_for(out, new.body, at) }
}

spec fn has_copy(out: [Rule], goal: Goal, rule: Rule, derived: Set<Text>) -> Bool {
  any new in out { is_usable_copy(out, new, goal, rule, derived) }
}

pub spec fn has_copies(out: [Rule], goal: Goal, rules: [Rule], derived: Set<Text>) -> Bool {
  every rule in rules {
    if is_rule_for(rule, goal) { has_copy(out, goal, rule, derived) }
  }
}

pub spec fn has_facts_rule(out: [Rule], goal: Goal) -> Bool {
  any new in out {
    is_version(new.head.relation, goal)
      and passes_on_facts(new)
      and new.head.terms.size == goal.known.size
  }
}

// None of the goal's rules or facts has been left out.
pub spec fn serves(out: [Rule], goal: Goal, program: Program, derived: Set<Text>) -> Bool {
  (has_facts_rule(out, goal) or every fact in program.facts { fact.name != goal.name })
    and has_copies(out, goal, program.rules, derived)
}

pub spec fn is_rewrite(out: [Rule], program: Program, derived: Set<Text>) -> Bool {
  (every rule in program.rules { rule.is_plain() and derived.has(rule.head.relation.name) })
    and (every new in out { is_faithful(new, program.rules, derived) })
    and every new in out {
      if new.head.relation.role is :demand(known) {
        serves(out, Goal { name: new.head.relation.name, known }, program, derived)
      }
    }
}

// If a question has been made a demand, it has the same answers as before.
pub proof fn same_answers(
  out: [Rule],
  program: Program,
  derived: Set<Text>,
  atom: Atom,
  new: Atom,
  goal: Goal,
  seed: Rule,
  assignment: Assignment,
) {
  require is_rewrite(out, program, derived), atom.relation == Relation { name: goal.name }
  require is_version(new.relation, goal),
    new.terms == atom.terms,
    goal.known.size == atom.terms.size
  require out.has(seed), seed.body.size == 0, is_demand_for(seed.head, atom, goal.known)
  claim holds(program.facts, program.rules, atom, assignment)
    == holds(program.facts, out, new, assignment)

  row = instance(atom.terms, assignment)
  rule_applies(program.facts, out, seed, assignment)
  known_values(atom.terms, goal.known, assignment)
  prove every derivation: Derivation {
    if is_valid(program.facts, program.rules, derivation.steps)
        and is_shown(program.facts, derivation.steps, atom.relation, row) {
      follows(program.facts, out, new.relation, row)
    }
  } by {
    nothing_is_lost(out, program, derived, derivation.steps, goal, row)
  }

  prove every derivation: Derivation {
    if is_valid(program.facts, out, derivation.steps)
        and is_shown(program.facts, derivation.steps, new.relation, row) {
      follows(program.facts, program.rules, atom.relation, row)
    }
  } by {
    nothing_is_invented(out, program, derived, derivation.steps, new.relation, row)
  }
}

// By induction on the rewritten rules' derivation: drop each step's demand, and it's an original
// step.
pub proof fn nothing_is_invented(
  out: [Rule],
  program: Program,
  derived: Set<Text>,
  steps: [Step],
  relation: Relation,
  row: [[u8]],
) {
  require is_rewrite(out, program, derived), relation.role is not :demand(_)
  require is_valid(program.facts, out, steps), is_shown(program.facts, steps, relation, row)
  decreases steps.size
  claim follows(program.facts, program.rules, Relation { name: relation.name }, row)

  if is_given(program.facts, relation, row) {
    given_follows(program.facts, program.rules, relation, row)
    return
  }

  last = steps[steps.size - 1]
  earlier = steps[..steps.size - 1]
  if not concludes(last, relation, row) {
    nothing_is_invented(out, program, derived, earlier, relation, row)
    return
  }

  new = last.rule
  if passes_on_facts(new) {
    nothing_is_invented(out, program, derived, earlier, new.body[1].relation, row)
    return
  }

  prove every rule in program.rules {
    if is_copy(new, rule, derived) {
      follows(program.facts, program.rules, Relation { name: relation.name }, row)
    }
  } by {
    prove every at in 0..rule.body.size {
      holds(program.facts, program.rules, rule.body[at], last.assignment)
    } by {
      nothing_is_invented(
        out,
        program,
        derived,
        earlier,
        new.body[at + 1].relation,
        instance(rule.body[at].terms, last.assignment),
      )
    }

    rule_applies(program.facts, program.rules, rule, last.assignment)
  }
}

spec fn is_in_demand(out: [Rule], program: Program, goal: Goal, row: [[u8]]) -> Bool {
  row.size == goal.known.size
    and follows(
      program.facts,
      out,
      Relation { name: goal.name, role: :demand(goal.known) },
      known_only(row, goal.known),
    )
}

// By induction on the original rules' derivation: a row that's in demand still follows.
proof fn nothing_is_lost(
  out: [Rule],
  program: Program,
  derived: Set<Text>,
  steps: [Step],
  goal: Goal,
  row: [[u8]],
) {
  require is_rewrite(out, program, derived), serves(out, goal, program, derived)
  require is_valid(program.facts, program.rules, steps)
  require is_shown(program.facts, steps, Relation { name: goal.name }, row)
  require is_in_demand(out, program, goal, row)
  decreases (steps.size, 0)
  claim follows(
    program.facts,
    out,
    Relation { name: goal.name, role: :specialized(goal.known) },
    row,
  )

  if is_given(program.facts, Relation { name: goal.name }, row) {
    no_fact_is_lost(out, program, goal, row)
    return
  }

  last = steps[steps.size - 1]
  earlier = steps[..steps.size - 1]
  if not concludes(last, Relation { name: goal.name }, row) {
    nothing_is_lost(out, program, derived, earlier, goal, row)
    return
  }

  known_values(last.rule.head.terms, goal.known, last.assignment)
  prove every new in out {
    if is_usable_copy(out, new, goal, last.rule, derived) {
      follows(program.facts, out, Relation { name: goal.name, role: :specialized(goal.known) }, row)
    }
  } by {
    conditions_hold(out, program, derived, earlier, goal, last, new, new.body.size)
    rule_applies(program.facts, out, new, last.assignment)
  }
}

// From left to right, each of the copy's conditions is put in demand by those before it, and so
// holds.
proof fn conditions_hold(
  out: [Rule],
  program: Program,
  derived: Set<Text>,
  earlier: [Step],
  goal: Goal,
  step: Step,
  new: Rule,
  count: Int,
) {
  require is_rewrite(out, program, derived), serves(out, goal, program, derived)
  require is_valid(program.facts, program.rules, earlier), step.rule.is_plain()
  require are_shown(program.facts, earlier, step.rule.body, step.assignment)
  require is_usable_copy(out, new, goal, step.rule, derived), 1 <= count <= new.body.size
  require holds(program.facts, out, new.body[0], step.assignment)
  decreases (earlier.size, count)
  claim every at in 0..count { holds(program.facts, out, new.body[at], step.assignment) }

  if count == 1 { return }
  at = count - 1
  conditions_hold(out, program, derived, earlier, goal, step, new, at)
  atom = step.rule.body[at - 1]
  row = instance(atom.terms, step.assignment)
  if new.body[at].relation.role is :specialized(known) {
    wanted = Goal { name: atom.relation.name, known }
    demand_is_passed_on(out, program, derived, goal, new, at, wanted, step.assignment)
    nothing_is_lost(out, program, derived, earlier, wanted, row)
  } else {
    // The relation has no rules, so the row was given, and both sets of rules have the same facts.
    only_given(program, program.rules, earlier, atom.relation, row)
  }
}

proof fn demand_is_passed_on(
  out: [Rule],
  program: Program,
  derived: Set<Text>,
  goal: Goal,
  new: Rule,
  at: Int,
  wanted: Goal,
  assignment: Assignment,
) {
  require is_rewrite(out, program, derived), serves(out, goal, program, derived)
  require is_version(new.head.relation, goal), starts_with_demand(new)
  require 1 <= at < new.body.size, asks_for(out, new.body, at)
  require is_version(new.body[at].relation, wanted), wanted.known.size == new.body[at].terms.size
  require every before in 0..at { holds(program.facts, out, new.body[before], assignment) }
  claim serves(out, wanted, program, derived)
  claim is_in_demand(out, program, wanted, instance(new.body[at].terms, assignment))

  atom = new.body[at]
  known_values(atom.terms, wanted.known, assignment)
  if is_demand_for(new.body[0], atom, wanted.known) {
    // This is left recursion, which asks for the demand that the rule began with.
    prove wanted == goal
    return
  }

  prove every rule in out {
    if is_demand_for(rule.head, atom, wanted.known) and rule.body == new.body[..at] {
      is_in_demand(out, program, wanted, instance(atom.terms, assignment))
    }
  } by {
    rule_applies(program.facts, out, rule, assignment)
  }
}

proof fn no_fact_is_lost(out: [Rule], program: Program, goal: Goal, row: [[u8]]) {
  require has_facts_rule(out, goal), is_in_demand(out, program, goal, row)
  require is_given(program.facts, Relation { name: goal.name }, row)
  claim follows(
    program.facts,
    out,
    Relation { name: goal.name, role: :specialized(goal.known) },
    row,
  )

  assignment = Assignment { values: row }
  prove every new in out {
    if is_version(new.head.relation, goal)
        and passes_on_facts(new)
        and new.head.terms.size == goal.known.size {
      follows(program.facts, out, Relation { name: goal.name, role: :specialized(goal.known) }, row)
    }
  } by {
    known_values(new.head.terms, goal.known, assignment)
    rule_applies(program.facts, out, new, assignment)
  }
}

proof fn only_given(
  program: Program,
  rules: [Rule],
  steps: [Step],
  relation: Relation,
  row: [[u8]],
) {
  require every rule in rules { rule.head.relation != relation }
  require is_valid(program.facts, rules, steps), is_shown(program.facts, steps, relation, row)
  decreases steps.size
  claim is_given(program.facts, relation, row)

  if not is_given(program.facts, relation, row) {
    only_given(program, rules, steps[..steps.size - 1], relation, row)
  }
}

// A relation that has no rules holds just where it's given.
pub proof fn holds_if_given(program: Program, rules: [Rule], atom: Atom, assignment: Assignment) {
  require every rule in rules { rule.head.relation != atom.relation }
  claim holds(program.facts, rules, atom, assignment)
    == is_given(program.facts, atom.relation, instance(atom.terms, assignment))

  row = instance(atom.terms, assignment)
  if is_given(program.facts, atom.relation, row) {
    given_follows(program.facts, rules, atom.relation, row)
  }
}

pub proof fn known_values(terms: [Term], known: [Bool], assignment: Assignment) {
  require terms.size == known.size
  decreases terms.size
  claim instance(known_only(terms, known), assignment)
    == known_only(instance(terms, assignment), known)

  if terms.size > 0 {
    last = terms.size - 1
    known_values(terms[..last], known[..last], assignment)
  }
}

pub proof fn still_serves(
  fewer: [Rule],
  more: [Rule],
  goal: Goal,
  program: Program,
  derived: Set<Text>,
) {
  require every new in fewer { more.has(new) }
  claim if serves(fewer, goal, program, derived) { serves(more, goal, program, derived) }
}

// `new` is the copy of the last of `rules`, and `demands` puts its conditions in demand.
pub proof fn copy_is_added(
  out: [Rule],
  demands: [Rule],
  new: Rule,
  goal: Goal,
  rules: [Rule],
  derived: Set<Text>,
) {
  require rules.size > 0, has_copies(out, goal, rules[..rules.size - 1], derived)
  require is_version(new.head.relation, goal), is_copy(new, rules[rules.size - 1], derived)
  require every at in 0..new.body.size { asks_for(demands, new.body, at) }
  claim has_copies(out + demands + [new], goal, rules, derived)
}
