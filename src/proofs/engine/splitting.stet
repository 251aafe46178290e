// Why splitting a rule doesn't change what follows. None of this runs.
part of splitting

// The same facts follow from both sets of rules, apart from those of partial relations.
pub spec fn have_same_consequences(facts: [Fact], one: [Rule], other: [Rule]) -> Bool {
  every relation: Relation {
    every row: Row {
      if relation.role is not :partial(_) {
        follows(facts, one, relation, row.values) == follows(facts, other, relation, row.values)
      }
    }
  }
}

spec fn is_numbered_below(relation: Relation, limit: Int) -> Bool {
  if relation.role is :partial(number) { number < limit }
}

// A partial relation has the position of its rule as its number, so the next one will be new.
spec fn has_no_later_partials(rules: [Rule]) -> Bool {
  every rule in rules {
    is_numbered_below(rule.head.relation, rules.size)
      and every atom in rule.body { is_numbered_below(atom.relation, rules.size) }
  }
}

spec fn is_split_from(rules: [Rule], program: Program) -> Bool {
  rules.size >= program.rules.size
    and (every at, rule in program.rules { rules[at].head == rule.head })
    and has_no_later_partials(rules)
    and have_same_consequences(program.facts, program.rules, rules)
}

spec fn is_in_any(term: Term, atoms: [Atom]) -> Bool {
  any atom in atoms { atom.terms.has(term) }
}

// The conditions are shared out, and the branch's head passes on each variable that both parts use.
spec fn Split.is_of(self, rule: Rule) -> Bool {
  @trunk.head == rule.head
    and @trunk.body.has(@branch.head)
    and (every atom in rule.body { @trunk.body.has(atom) or @branch.body.has(atom) })
    and (every atom in @trunk.body { atom == @branch.head or rule.body.has(atom) })
    and (every atom in @branch.body { rule.body.has(atom) })
    and every term: Term {
      if term is :variable(_)
          and is_in_any(term, @branch.body)
          and (rule.head.terms.has(term) or is_in_any(term, @trunk.body)) {
        @branch.head.terms.has(term)
      }
    }
}

// The split is of the rule at that position, and its branch's relation is new.
spec fn Split.fits(self, rules: [Rule], at: Int) -> Bool {
  0 <= at < rules.size
    and @is_of(rules[at])
    and has_no_later_partials(rules)
    and @branch.head.relation.role is :partial(number)
    and number == rules.size
}

spec fn Split.applied_to(self, rules: [Rule], at: Int) -> [Rule] {
  if 0 <= at < rules.size { rules.with_item_at(at, @trunk) + [@branch] } else { rules }
}

proof fn split_keeps_consequences(facts: [Fact], before: [Rule], at: Int, split: Split) {
  require split.fits(before, at)

  spec after = split.applied_to(before, at)
  claim has_no_later_partials(after), have_same_consequences(facts, before, after)

  prove every relation: Relation {
    every row: Row {
      if relation.role is not :partial(_) {
        follows(facts, before, relation, row.values) == follows(facts, after, relation, row.values)
      }
    }
  } by {
    prove every derivation: Derivation {
      if is_valid(facts, before, derivation.steps)
          and is_shown(facts, derivation.steps, relation, row.values) {
        follows(facts, after, relation, row.values)
      }
    } by {
      split_loses_nothing(facts, before, after, at, split, derivation.steps, relation, row.values)
    }

    prove every derivation: Derivation {
      if is_valid(facts, after, derivation.steps)
          and is_shown(facts, derivation.steps, relation, row.values) {
        follows(facts, before, relation, row.values)
      }
    } by {
      split_invents_nothing(facts, before, after, at, split, derivation.steps, relation, row.values)
    }
  }
}

// By induction on the derivation: where it uses the whole rule, use the branch and then the trunk.
proof fn split_loses_nothing(
  facts: [Fact],
  before: [Rule],
  after: [Rule],
  at: Int,
  split: Split,
  steps: [Inference],
  relation: Relation,
  row: [[u8]],
) {
  require split.fits(before, at), after == split.applied_to(before, at)
  require is_valid(facts, before, steps), is_shown(facts, steps, relation, row)
  decreases steps.size
  claim follows(facts, after, relation, row)

  if is_given(facts, relation, row) {
    given_follows(facts, after, relation, row)
    return
  }

  last = steps[steps.size - 1]
  earlier = steps[..steps.size - 1]
  if not concludes(last, relation, row) {
    split_loses_nothing(facts, before, after, at, split, earlier, relation, row)
    return
  }

  prove every atom in last.rule.body { holds(facts, after, atom, last.assignment) } by {
    values = instance(atom.terms, last.assignment)
    split_loses_nothing(facts, before, after, at, split, earlier, atom.relation, values)
  }

  if last.rule == before[at] {
    rule_applies(facts, after, split.branch, last.assignment)
    rule_applies(facts, after, split.trunk, last.assignment)
  } else {
    rule_applies(facts, after, last.rule, last.assignment)
  }
}

// The row is the branch's head, for some values that meet its conditions.
spec fn is_branch_row(facts: [Fact], rules: [Rule], branch: Rule, row: [[u8]]) -> Bool {
  any assignment: Assignment {
    instance(branch.head.terms, assignment) == row
      and every atom in branch.body { holds(facts, rules, atom, assignment) }
  }
}

// By induction on the derivation: each fact of the branch has values behind it, with which the
// whole rule can stand in for the trunk.
proof fn split_invents_nothing(
  facts: [Fact],
  before: [Rule],
  after: [Rule],
  at: Int,
  split: Split,
  steps: [Inference],
  relation: Relation,
  row: [[u8]],
) {
  require split.fits(before, at), after == split.applied_to(before, at)
  require is_valid(facts, after, steps), is_shown(facts, steps, relation, row)
  decreases steps.size
  claim if relation == split.branch.head.relation {
    is_branch_row(facts, before, split.branch, row)
  } else {
    follows(facts, before, relation, row)
  }

  if is_given(facts, relation, row) {
    given_follows(facts, before, relation, row)
    return
  }

  last = steps[steps.size - 1]
  earlier = steps[..steps.size - 1]
  if not concludes(last, relation, row) {
    split_invents_nothing(facts, before, after, at, split, earlier, relation, row)
    return
  }

  prove every atom in last.rule.body {
    if atom.relation == split.branch.head.relation {
      is_branch_row(facts, before, split.branch, instance(atom.terms, last.assignment))
    } else {
      holds(facts, before, atom, last.assignment)
    }
  } by {
    values = instance(atom.terms, last.assignment)
    split_invents_nothing(facts, before, after, at, split, earlier, atom.relation, values)
  }

  if last.rule == split.trunk {
    prove every inner: Assignment {
      if instance(split.branch.head.terms, inner)
            == instance(split.branch.head.terms, last.assignment)
          and every atom in split.branch.body { holds(facts, before, atom, inner) } {
        follows(facts, before, relation, row)
      }
    } by {
      whole_rule_applies(facts, before, before[at], split, last.assignment, inner)
    }
  } else if last.rule != split.branch {
    rule_applies(facts, before, last.rule, last.assignment)
  }
}

// The variables of the conditions have their values from `inner`, and all others from `outer`.
spec fn merged(conditions: [Atom], inner: Assignment, outer: Assignment) -> Assignment {
  claim every term: Term {
    value_of(term, result)
      == value_of(term, if is_in_any(term, conditions) { inner } else { outer })
  }

  Assignment {
    values: range_list(0, max(inner.values.size, outer.values.size)).map(number => {
      is_inner = any atom in conditions {
        any term in atom.terms { term is :variable(each) and each == number }
      }

      (if is_inner { inner } else { outer }).values.get(number) else ""
    }),
  }
}

proof fn whole_rule_applies(
  facts: [Fact],
  rules: [Rule],
  rule: Rule,
  split: Split,
  outer: Assignment,
  inner: Assignment,
) {
  require rules.has(rule), split.is_of(rule), not rule.body.has(split.branch.head)
  require instance(split.branch.head.terms, inner) == instance(split.branch.head.terms, outer)
  require every atom in split.branch.body { holds(facts, rules, atom, inner) }
  require every atom in split.trunk.body {
    atom == split.branch.head or holds(facts, rules, atom, outer)
  }

  claim holds(facts, rules, rule.head, outer)

  both = merged(split.branch.body, inner, outer)
  prove every atom in split.branch.body {
    instance(atom.terms, both) == instance(atom.terms, inner)
  }

  prove every atom in split.trunk.body { instance(atom.terms, both) == instance(atom.terms, outer) }
  prove instance(rule.head.terms, both) == instance(rule.head.terms, outer)
  rule_applies(facts, rules, rule, both)
}
