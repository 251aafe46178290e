// Lemmas that build derivations, for the proofs of both the rewrite and the engine. None of this
// runs.
import ../definitions/meaning {
  Assignment, Derivation, Inference, are_shown, concludes, follows, holds, instance, is_given,
  is_shown, is_valid,
}
import ../syntax { Atom, Fact, Relation, Rule }

pub proof fn follows_by(
  facts: [Fact],
  rules: [Rule],
  relation: Relation,
  row: [[u8]],
  derivation: Derivation,
) {
  require is_valid(facts, rules, derivation.steps), is_shown(facts, derivation.steps, relation, row)
  claim follows(facts, rules, relation, row)
}

pub proof fn given_follows(facts: [Fact], rules: [Rule], relation: Relation, row: [[u8]]) {
  require is_given(facts, relation, row)
  claim follows(facts, rules, relation, row)

  follows_by(facts, rules, relation, row, Derivation { steps: [] })
}

proof fn joined_is_valid(facts: [Fact], rules: [Rule], first: [Inference], second: [Inference]) {
  require is_valid(facts, rules, first), is_valid(facts, rules, second)
  decreases second.size
  claim is_valid(facts, rules, first + second)

  if second.last() is some(last) {
    earlier = second[..second.size - 1]
    joined_is_valid(facts, rules, first, earlier)
  }
}

// Where a rule's conditions hold, so does its head.
pub proof fn rule_applies(facts: [Fact], rules: [Rule], rule: Rule, assignment: Assignment) {
  require rules.has(rule), every atom in rule.body { holds(facts, rules, atom, assignment) }
  claim holds(facts, rules, rule.head, assignment)

  conditions_are_shown(facts, rules, rule.body, assignment)
  prove every derivation: Derivation {
    if is_valid(facts, rules, derivation.steps)
        and are_shown(facts, derivation.steps, rule.body, assignment) {
      holds(facts, rules, rule.head, assignment)
    }
  } by {
    steps = derivation.steps
    whole = steps + [Inference { rule, assignment }]
    prove whole[..steps.size] == steps
    prove concludes(whole[steps.size], rule.head.relation, instance(rule.head.terms, assignment))
    follows_by(facts, rules, rule.head.relation, instance(rule.head.terms, assignment), Derivation {
      steps: whole,
    })
  }
}

pub spec fn are_shown_together(
  facts: [Fact],
  rules: [Rule],
  atoms: [Atom],
  assignment: Assignment,
) -> Bool {
  any derivation: Derivation {
    is_valid(facts, rules, derivation.steps)
      and are_shown(facts, derivation.steps, atoms, assignment)
  }
}

// Conditions that each hold can all be shown by one derivation.
pub proof fn conditions_are_shown(
  facts: [Fact],
  rules: [Rule],
  atoms: [Atom],
  assignment: Assignment,
) {
  require every atom in atoms { holds(facts, rules, atom, assignment) }
  claim are_shown_together(facts, rules, atoms, assignment)

  shown_after(facts, rules, atoms, assignment, 0, Derivation { steps: [] })
}

// Joins the conditions' derivations, of which `start` has the first `done`.
proof fn shown_after(
  facts: [Fact],
  rules: [Rule],
  atoms: [Atom],
  assignment: Assignment,
  done: Int,
  start: Derivation,
) {
  require every atom in atoms { holds(facts, rules, atom, assignment) }
  require 0 <= done <= atoms.size, is_valid(facts, rules, start.steps)
  require are_shown(facts, start.steps, atoms[..done], assignment)
  decreases atoms.size - done
  claim are_shown_together(facts, rules, atoms, assignment)

  if done == atoms.size { return }
  steps = start.steps
  next = atoms[done]
  prove every more: Derivation {
    if is_valid(facts, rules, more.steps)
        and is_shown(facts, more.steps, next.relation, instance(next.terms, assignment)) {
      are_shown_together(facts, rules, atoms, assignment)
    }
  } by {
    joined_is_valid(facts, rules, steps, more.steps)

    shown_after(facts, rules, atoms, assignment, done + 1, Derivation { steps: steps + more.steps })
  }
}
