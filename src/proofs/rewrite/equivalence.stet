// The proof that rules with the shape of a magic sets rewrite give the original rules' answers.
// It holds for any order of a rule's conditions and any form of a chain's step, and ruling_out.stet
// says why it survives the rules that are left out. None of this runs.
//
// `out` is the rewritten rules, and `derived` has the name of each relation that has rules.
import ../../definitions/arrangement { link_of }
import ../../definitions/meaning {
  Assignment, Derivation, Inference, concludes, follows, holds, instance, is_given, is_shown,
  is_valid,
}
import ../../definitions/omission { Asking, is_left_out }
import ../../definitions/relevance { is_question_pattern, is_rule_for, known_only }
import ../../rewrite { Goal }
import ../../syntax { Atom, Program, Relation, Rule, Term }
import ../derivations { given_follows, rule_applies }
import ./paths {
  Path, any_form_builds, builds, can_replace, chain_has_path, conditions_are_familiar, connects,
  is_chain, is_part_of, replacement_applies, some_rule_suits, suits,
}
import ./promises { is_demand_for, is_version, passes_on_facts, starts_with_demand }
import ./ruling_out { answer_matters, matters, needed_rule_stays, passes_on_needs }

pub spec fn stands_for(new: Atom, atom: Atom, derived: Set<Text>) -> Bool {
  new.terms == atom.terms
    and new.relation.name == atom.relation.name
    and if derived.has(atom.relation.name) {
      new.relation.role is :specialized(known) and known.size == atom.terms.size
    } else {
      new.relation.role is :plain
    }
}

pub spec fn is_copy(new: Rule, rule: Rule, derived: Set<Text>) -> Bool {
  new.head.terms == rule.head.terms
    and new.head.relation.name == rule.head.relation.name
    and starts_with_demand(new)
    and new.body.size == rule.body.size + 1
    and every at in 0..rule.body.size { stands_for(new.body[at + 1], rule.body[at], derived) }
}

// The rule concludes nothing that the user's rules wouldn't, apart from demands.
pub spec fn is_faithful(new: Rule, program: Program, derived: Set<Text>) -> Bool {
  match new.head.relation.role {
    :plain | :partial(_) => false
    :demand(_) => true
    :specialized(_) => passes_on_facts(new) or any rule in program.rules {
      any form: Rule {
        can_replace(form, rule, program) and is_copy(new, form, derived)
      }
    }
  }
}

// If the body's condition is specialized, it's in demand wherever those before it hold.
pub spec fn asks_for(out: [Rule], body: [Atom], at: Int) -> Bool {
  if 0 <= at < body.size and body[at].relation.role is :specialized(known) {
    is_demand_for(body[0], body[at], known) or any rule in out {
      is_demand_for(rule.head, body[at], known) and rule.body == body[..at]
    }
  }
}

spec fn is_usable_copy(
  out: [Rule],
  new: Rule,
  goal: Goal,
  rule: Rule,
  derived: Set<Text>,
  program: Program,
  asking: Asking,
) -> Bool {
  is_version(new.head.relation, goal)
    and is_copy(new, rule, derived)
    and passes_on_needs(new, goal, program, asking)
    and every at in 0..new.body.size { asks_for(out, new.body, at) }
}

spec fn has_copy(
  out: [Rule],
  goal: Goal,
  rule: Rule,
  derived: Set<Text>,
  program: Program,
  asking: Asking,
) -> Bool {
  any new in out {
    is_usable_copy(out, new, goal, rule, derived, program, asking)
  }
}

pub spec fn has_copies(
  out: [Rule],
  goal: Goal,
  rules: [Rule],
  program: Program,
  derived: Set<Text>,
  asking: Asking,
) -> Bool {
  every rule in rules {
    if is_rule_for(rule, goal) and not is_left_out(rule.head, goal, program, asking) {
      any form: Rule {
        can_replace(form, rule, program) and has_copy(out, goal, form, derived, program, asking)
      }
    }
  }
}

pub spec fn has_facts_rule(out: [Rule], goal: Goal) -> Bool {
  any new in out {
    is_version(new.head.relation, goal)
      and passes_on_facts(new)
      and new.head.terms.size == goal.known.size
  }
}

// None of the goal's facts has been left out, and none of its rules that should stay.
pub spec fn serves(
  out: [Rule],
  goal: Goal,
  program: Program,
  derived: Set<Text>,
  asking: Asking,
) -> Bool {
  (has_facts_rule(out, goal) or every fact in program.facts { fact.name != goal.name })
    and has_copies(out, goal, program.rules, program, derived, asking)
}

pub spec fn are_faithful(out: [Rule], program: Program, derived: Set<Text>) -> Bool {
  (every rule in program.rules { rule.is_plain() and derived.has(rule.head.relation.name) })
    and every new in out { is_faithful(new, program, derived) }
}

pub spec fn is_rewrite(out: [Rule], program: Program, derived: Set<Text>, asking: Asking) -> Bool {
  are_faithful(out, program, derived) and every new in out {
    if new.head.relation.role is :demand(known) {
      serves(out, Goal { name: new.head.relation.name, known }, program, derived, asking)
    }
  }
}

// If a question has been made a demand, it has the same answers as before.
pub proof fn same_answers(
  out: [Rule],
  program: Program,
  derived: Set<Text>,
  atom: Atom,
  new: Atom,
  goal: Goal,
  seed: Rule,
  assignment: Assignment,
  asking: Asking,
) {
  require is_rewrite(out, program, derived, asking), atom.relation == Relation { name: goal.name }
  require is_version(new.relation, goal),
    new.terms == atom.terms,
    goal.known.size == atom.terms.size
  require atom == asking.question, is_question_pattern(goal.known, atom)
  require out.has(seed), seed.body.size == 0, is_demand_for(seed.head, atom, goal.known)
  claim holds(program.facts, program.rules, atom, assignment)
    == holds(program.facts, out, new, assignment)

  row = instance(atom.terms, assignment)
  rule_applies(program.facts, out, seed, assignment)
  known_values(atom.terms, goal.known, assignment)
  answer_matters(goal, program, asking, assignment)
  prove every derivation: Derivation {
    if is_valid(program.facts, program.rules, derivation.steps)
        and is_shown(program.facts, derivation.steps, atom.relation, row) {
      follows(program.facts, out, new.relation, row)
    }
  } by {
    nothing_is_lost(out, program, derived, derivation.steps, goal, row, asking)
  }

  prove every derivation: Derivation {
    if is_valid(program.facts, out, derivation.steps)
        and is_shown(program.facts, derivation.steps, new.relation, row) {
      follows(program.facts, program.rules, atom.relation, row)
    }
  } by {
    nothing_is_invented(out, program, derived, derivation.steps, new.relation, row)
  }
}

// By induction on the rewritten rules' derivation: drop each step's demand, and it's a step by
// an original rule, or by one that can replace it.
pub proof fn nothing_is_invented(
  out: [Rule],
  program: Program,
  derived: Set<Text>,
  steps: [Inference],
  relation: Relation,
  row: [[u8]],
) {
  require are_faithful(out, program, derived), relation.role is not :demand(_)
  require is_valid(program.facts, out, steps), is_shown(program.facts, steps, relation, row)
  decreases steps.size
  claim follows(program.facts, program.rules, Relation { name: relation.name }, row)

  if is_given(program.facts, relation, row) { return }

  last = steps[steps.size - 1]
  earlier = steps[..steps.size - 1]
  if not concludes(last, relation, row) {
    nothing_is_invented(out, program, derived, earlier, relation, row)
    return
  }

  new = last.rule
  if passes_on_facts(new) {
    nothing_is_invented(out, program, derived, earlier, new.body[1].relation, row)
    return
  }

  prove every rule in program.rules {
    every form: Rule {
      if can_replace(form, rule, program) and is_copy(new, form, derived) {
        follows(program.facts, program.rules, Relation { name: relation.name }, row)
      }
    }
  } by {
    conditions_are_familiar(form, rule, program)
    prove every at in 0..form.body.size {
      holds(program.facts, program.rules, form.body[at], last.assignment)
    } by {
      nothing_is_invented(
        out,
        program,
        derived,
        earlier,
        new.body[at + 1].relation,
        instance(form.body[at].terms, last.assignment),
      )
    }

    replacement_applies(form, rule, program, last.assignment)
  }
}

// Only a demand for a row that matters has to be met.
spec fn is_in_demand(
  out: [Rule],
  program: Program,
  goal: Goal,
  row: [[u8]],
  asking: Asking,
) -> Bool {
  row.size == goal.known.size
    and matters(row, goal, program, asking)
    and follows(
      program.facts,
      out,
      Relation { name: goal.name, role: :demand(goal.known) },
      known_only(row, goal.known),
    )
}

spec fn is_delivered(out: [Rule], program: Program, goal: Goal, row: [[u8]]) -> Bool {
  follows(program.facts, out, Relation { name: goal.name, role: :specialized(goal.known) }, row)
}

// The rewritten rules have the row wherever they ask for it, with any pattern.
spec fn is_available(
  out: [Rule],
  program: Program,
  derived: Set<Text>,
  relation: Relation,
  row: [[u8]],
  asking: Asking,
) -> Bool {
  if not derived.has(relation.name) { return is_given(program.facts, relation, row) }
  every goal: Goal {
    if goal.name == relation.name
        and serves(out, goal, program, derived, asking)
        and is_in_demand(out, program, goal, row, asking) {
      is_delivered(out, program, goal, row)
    }
  }
}

// By induction on the original rules' derivation: a row that's in demand still follows.
proof fn nothing_is_lost(
  out: [Rule],
  program: Program,
  derived: Set<Text>,
  steps: [Inference],
  goal: Goal,
  row: [[u8]],
  asking: Asking,
) {
  require is_rewrite(out, program, derived, asking), serves(out, goal, program, derived, asking)
  require is_valid(program.facts, program.rules, steps)
  require is_shown(program.facts, steps, Relation { name: goal.name }, row)
  require is_in_demand(out, program, goal, row, asking)
  decreases (steps.size, 0)
  claim is_delivered(out, program, goal, row)

  if is_given(program.facts, Relation { name: goal.name }, row) {
    no_fact_is_lost(out, program, goal, row, asking)
    return
  }

  last = steps[steps.size - 1]
  earlier = steps[..steps.size - 1]
  if not concludes(last, Relation { name: goal.name }, row) {
    nothing_is_lost(out, program, derived, earlier, goal, row, asking)
    return
  }

  // A chain's step may have another form here, which needs other facts of the chain. But every
  // form can build the row from the same links.
  relation = Relation { name: goal.name }
  if link_of(program, goal.name) is some(link) {
    chain_has_path(program, relation, link, steps, row)
    prove every path: Path {
      if connects(path.links, row)
          and (every pair in path.links { is_shown(program.facts, earlier, link, pair) }) {
        is_delivered(out, program, goal, row)
      }
    } by {
      prove every pair in path.links {
        is_available(out, program, derived, link, pair, asking)
      } by {
        shown_is_available(out, program, derived, earlier, link, pair, asking)
      }

      no_path_is_lost(out, program, derived, goal, link, path.links, row, asking)
    }

    return
  }

  prove every atom in last.rule.body {
    is_available(
      out,
      program,
      derived,
      atom.relation,
      instance(atom.terms, last.assignment),
      asking,
    )
  } by {
    shown_is_available(
      out,
      program,
      derived,
      earlier,
      atom.relation,
      instance(atom.terms, last.assignment),
      asking,
    )
  }

  needed_rule_stays(last.rule.head, goal, program, asking, last.assignment)
  prove every form: Rule {
    if can_replace(form, last.rule, program)
        and has_copy(out, goal, form, derived, program, asking) {
      is_delivered(out, program, goal, row)
    }
  } by {
    copy_applies(out, program, derived, goal, form, last.assignment, asking)
  }
}

proof fn shown_is_available(
  out: [Rule],
  program: Program,
  derived: Set<Text>,
  steps: [Inference],
  relation: Relation,
  row: [[u8]],
  asking: Asking,
) {
  require is_rewrite(out, program, derived, asking), relation.role is :plain
  require is_valid(program.facts, program.rules, steps),
    is_shown(program.facts, steps, relation, row)
  decreases (steps.size, 1)
  claim is_available(out, program, derived, relation, row, asking)

  if not derived.has(relation.name) { return }

  prove every goal: Goal {
    if goal.name == relation.name
        and serves(out, goal, program, derived, asking)
        and is_in_demand(out, program, goal, row, asking) {
      is_delivered(out, program, goal, row)
    }
  } by {
    nothing_is_lost(out, program, derived, steps, goal, row, asking)
  }
}

// By induction on the path, whichever form each pattern's step has.
proof fn no_path_is_lost(
  out: [Rule],
  program: Program,
  derived: Set<Text>,
  goal: Goal,
  link: Relation,
  links: [[[u8]]],
  row: [[u8]],
  asking: Asking,
) {
  require is_rewrite(out, program, derived, asking), serves(out, goal, program, derived, asking)
  require is_chain(program, Relation { name: goal.name }, link), connects(links, row)
  require every pair in links { is_available(out, program, derived, link, pair, asking) }
  require is_in_demand(out, program, goal, row, asking)
  decreases (links.size, 1)
  claim is_delivered(out, program, goal, row)

  chain = Relation { name: goal.name }
  some_rule_suits(program, chain, link, links.size)
  rule = program.rules.first_where(
    each => each.head.relation == chain
      and each.head.terms.size == 2
      and suits(each, link, links.size)
  ) else return
  prove not is_left_out(rule.head, goal, program, asking)
  prove every form: Rule {
    if can_replace(form, rule, program) and has_copy(out, goal, form, derived, program, asking) {
      is_delivered(out, program, goal, row)
    }
  } by {
    any_form_builds(form, rule, program, link, links, row)
    prove every assignment: Assignment {
      if builds(form, assignment, links, link, row) { is_delivered(out, program, goal, row) }
    } by {
      prove every atom in form.body {
        is_available(out, program, derived, atom.relation, instance(atom.terms, assignment), asking)
      } by {
        part_is_available(
          out,
          program,
          derived,
          chain,
          link,
          links,
          atom.relation,
          instance(atom.terms, assignment),
          asking,
        )
      }

      copy_applies(out, program, derived, goal, form, assignment, asking)
    }
  }
}

proof fn part_is_available(
  out: [Rule],
  program: Program,
  derived: Set<Text>,
  chain: Relation,
  link: Relation,
  links: [[[u8]]],
  relation: Relation,
  row: [[u8]],
  asking: Asking,
) {
  require is_rewrite(out, program, derived, asking),
    is_chain(program, chain, link),
    derived.has(chain.name)
  require every pair in links { is_available(out, program, derived, link, pair, asking) }
  require is_part_of(links, link, chain, relation, row)
  decreases (links.size, 0)
  claim is_available(out, program, derived, relation, row, asking)

  if relation == link and links.has(row) { return }
  prove every part: Path {
    if connects(part.links, row)
        and part.links.size < links.size
        and (every pair in part.links { links.has(pair) }) {
      is_available(out, program, derived, chain, row, asking)
    }
  } by {
    prove every goal: Goal {
      if goal.name == chain.name
          and serves(out, goal, program, derived, asking)
          and is_in_demand(out, program, goal, row, asking) {
        is_delivered(out, program, goal, row)
      }
    } by {
      no_path_is_lost(out, program, derived, goal, link, part.links, row, asking)
    }
  }
}

// A rule's copy concludes what's in demand, if each of the rule's conditions is available.
proof fn copy_applies(
  out: [Rule],
  program: Program,
  derived: Set<Text>,
  goal: Goal,
  rule: Rule,
  assignment: Assignment,
  asking: Asking,
) {
  require is_rewrite(out, program, derived, asking), serves(out, goal, program, derived, asking)
  require has_copy(out, goal, rule, derived, program, asking)
  require every atom in rule.body {
    is_available(out, program, derived, atom.relation, instance(atom.terms, assignment), asking)
  }

  require is_in_demand(out, program, goal, instance(rule.head.terms, assignment), asking)
  claim is_delivered(out, program, goal, instance(rule.head.terms, assignment))

  known_values(rule.head.terms, goal.known, assignment)
  prove every new in out {
    if is_usable_copy(out, new, goal, rule, derived, program, asking) {
      is_delivered(out, program, goal, instance(rule.head.terms, assignment))
    }
  } by {
    conditions_hold(out, program, derived, goal, rule, assignment, new, new.body.size, asking)
    rule_applies(program.facts, out, new, assignment)
  }
}

// From left to right, each of the copy's conditions is put in demand by those before it, and so
// holds.
proof fn conditions_hold(
  out: [Rule],
  program: Program,
  derived: Set<Text>,
  goal: Goal,
  rule: Rule,
  assignment: Assignment,
  new: Rule,
  count: Int,
  asking: Asking,
) {
  require is_rewrite(out, program, derived, asking), serves(out, goal, program, derived, asking)
  require every atom in rule.body {
    is_available(out, program, derived, atom.relation, instance(atom.terms, assignment), asking)
  }

  require is_usable_copy(out, new, goal, rule, derived, program, asking),
    1 <= count <= new.body.size
  require holds(program.facts, out, new.body[0], assignment)
  require matters(instance(new.head.terms, assignment), goal, program, asking)
  decreases count
  claim every at in 0..count { holds(program.facts, out, new.body[at], assignment) }

  if count == 1 { return }
  at = count - 1
  conditions_hold(out, program, derived, goal, rule, assignment, new, at, asking)
  atom = rule.body[at - 1]
  row = instance(atom.terms, assignment)
  if new.body[at].relation.role is :specialized(known) {
    wanted = Goal { name: atom.relation.name, known }
    demand_is_passed_on(out, program, derived, goal, new, at, wanted, assignment, asking)
  } else {
    // The relation has no rules, so the row was given, and both sets of rules have the same facts.
    given_follows(program.facts, out, atom.relation, row)
  }
}

proof fn demand_is_passed_on(
  out: [Rule],
  program: Program,
  derived: Set<Text>,
  goal: Goal,
  new: Rule,
  at: Int,
  wanted: Goal,
  assignment: Assignment,
  asking: Asking,
) {
  require is_rewrite(out, program, derived, asking), serves(out, goal, program, derived, asking)
  require is_version(new.head.relation, goal), starts_with_demand(new)
  require 1 <= at < new.body.size, asks_for(out, new.body, at)
  require is_version(new.body[at].relation, wanted), wanted.known.size == new.body[at].terms.size
  require every before in 0..at { holds(program.facts, out, new.body[before], assignment) }
  require matters(instance(new.body[at].terms, assignment), wanted, program, asking)
  claim serves(out, wanted, program, derived, asking)
  claim is_in_demand(out, program, wanted, instance(new.body[at].terms, assignment), asking)

  atom = new.body[at]
  known_values(atom.terms, wanted.known, assignment)
  if is_demand_for(new.body[0], atom, wanted.known) {
    // This is left recursion, which asks for the demand that the rule began with.
    prove wanted == goal
    return
  }

  prove every rule in out {
    if is_demand_for(rule.head, atom, wanted.known) and rule.body == new.body[..at] {
      is_in_demand(out, program, wanted, instance(atom.terms, assignment), asking)
    }
  } by {
    rule_applies(program.facts, out, rule, assignment)
  }
}

proof fn no_fact_is_lost(out: [Rule], program: Program, goal: Goal, row: [[u8]], asking: Asking) {
  require has_facts_rule(out, goal), is_in_demand(out, program, goal, row, asking)
  require is_given(program.facts, Relation { name: goal.name }, row)
  claim is_delivered(out, program, goal, row)

  assignment = Assignment { values: row }
  prove every new in out {
    if is_version(new.head.relation, goal)
        and passes_on_facts(new)
        and new.head.terms.size == goal.known.size {
      is_delivered(out, program, goal, row)
    }
  } by {
    known_values(new.head.terms, goal.known, assignment)
    rule_applies(program.facts, out, new, assignment)
  }
}

// A relation that has no rules holds just where it's given.
pub proof fn holds_if_given(program: Program, rules: [Rule], atom: Atom, assignment: Assignment) {
  require every rule in rules { rule.head.relation != atom.relation }
  claim holds(program.facts, rules, atom, assignment)
    == is_given(program.facts, atom.relation, instance(atom.terms, assignment))

  row = instance(atom.terms, assignment)
  if is_given(program.facts, atom.relation, row) {
    given_follows(program.facts, rules, atom.relation, row)
  }
}

pub proof fn known_values(terms: [Term], known: [Bool], assignment: Assignment) {
  require terms.size == known.size
  decreases terms.size
  claim instance(known_only(terms, known), assignment)
    == known_only(instance(terms, assignment), known)

  if terms.size > 0 {
    last = terms.size - 1
    known_values(terms[..last], known[..last], assignment)
  }
}

pub proof fn still_serves(
  fewer: [Rule],
  more: [Rule],
  goal: Goal,
  program: Program,
  derived: Set<Text>,
  asking: Asking,
) {
  require every new in fewer { more.has(new) }
  claim if serves(fewer, goal, program, derived, asking) {
    serves(more, goal, program, derived, asking)
  }
}

// `new` is the copy of a form of the last of `rules`, and `demands` puts its conditions in demand.
pub proof fn copy_is_added(
  out: [Rule],
  demands: [Rule],
  new: Rule,
  goal: Goal,
  form: Rule,
  rules: [Rule],
  program: Program,
  derived: Set<Text>,
  asking: Asking,
) {
  require rules.size > 0, has_copies(out, goal, rules[..rules.size - 1], program, derived, asking)
  require can_replace(form, rules[rules.size - 1], program)
  require is_version(new.head.relation, goal), is_copy(new, form, derived)
  require passes_on_needs(new, goal, program, asking)
  require every at in 0..new.body.size { asks_for(demands, new.body, at) }
  claim has_copies(out + demands + [new], goal, rules, program, derived, asking)
}
