// The proof that the rewrite ends: no goal or need is found twice, and there are only so many that
// it could find. None of this runs.
import ./arrangement { is_used_for }
import ./omission { Asking, Needs, arises, arises_from, is_condition_need, value_from }
import ./omitting { Need }
import ./paths { is_familiar, used_rule_is_familiar }
import ./promises { are_distinct }
import ./relevance { are_reached }
import ./rewrite { Goal }
import ./syntax { Atom, Program, Rule, Term }

spec data PossibleGoal { name: List<u8>, known: List<Bool> }

// Returns the atom's relation with every pattern of `size` arguments.
spec fn goals_for(name: [u8], size: Int) -> [PossibleGoal] {
  if size <= 0 { return [PossibleGoal { name, known: [] }] }
  shorter = goals_for(name, size - 1)
  shorter.map(goal => PossibleGoal { name, known: goal.known + [true] })
    + shorter.map(goal => PossibleGoal { name, known: goal.known + [false] })
}

pub spec fn possible_goals(question: Atom, rules: [Rule]) -> [PossibleGoal] {
  atoms = [question] + rules.flat_map(rule => rule.body)
  atoms.flat_map(atom => goals_for(atom.relation.name, atom.terms.size))
}

proof fn pattern_is_listed(name: [u8], known: [Bool]) {
  decreases known.size
  claim goals_for(name, known.size).has(PossibleGoal { name, known })

  if known.last() is some(last) {
    shorter = known[..known.size - 1]
    pattern_is_listed(name, shorter)
  }
}

pub proof fn goals_are_bounded(goals: [Goal], question: Atom, program: Program, arranges: Bool) {
  require are_distinct(goals), are_reached(goals, question, program, arranges)
  claim goals.size <= possible_goals(question, program.rules).size

  rules = program.rules
  prove every rule: Rule {
    every goal in goals {
      if is_used_for(rule, goal.known, program, arranges) {
        every atom in rule.body { is_familiar(atom, rules) }
      }
    }
  } by {
    used_rule_is_familiar(rule, goal.known, program, arranges)
  }

  prove every goal in goals {
    possible_goals(question, rules).has(PossibleGoal { name: goal.name, known: goal.known })
  } by {
    pattern_is_listed(goal.name, goal.known)
  }

  pigeonhole(
    goals,
    goal => PossibleGoal { name: goal.name, known: goal.known },
    possible_goals(question, rules),
  )
}

spec data PossibleNeed { goal: PossibleGoal, values: List<Text?> }

// Returns none, and each constant in the question or a condition.
spec fn possible_values(question: Atom, rules: [Rule]) -> [Text?] {
  atoms = [question] + rules.flat_map(rule => rule.body)
  [none] + atoms.flat_map(atom => atom.terms).map(term => value_from(term, [], []))
}

// Returns the goal with every list of `size` of the values.
spec fn needs_for(goal: PossibleGoal, values: [Text?], size: Int) -> [PossibleNeed] {
  if size <= 0 { return [PossibleNeed { goal, values: [] }] }
  shorter = needs_for(goal, values, size - 1)
  values.flat_map(value => shorter.map(need => PossibleNeed {
    goal,
    values: need.values + [value],
  }))
}

pub spec fn possible_needs(question: Atom, rules: [Rule]) -> [PossibleNeed] {
  possible_goals(question, rules)
    .flat_map(goal => needs_for(goal, possible_values(question, rules), goal.known.size))
}

proof fn values_are_listed(goal: PossibleGoal, values: [Text?], chosen: [Text?]) {
  require every value in chosen { values.has(value) }
  decreases chosen.size
  claim needs_for(goal, values, chosen.size).has(PossibleNeed { goal, values: chosen })

  if chosen.size > 0 {
    values_are_listed(goal, values, chosen[..chosen.size - 1])
    prove chosen[..chosen.size - 1] + [chosen[chosen.size - 1]] == chosen
  }
}

proof fn variable_has_given_value(term: Term, head: [Term], values: [Text?]) {
  require term is :variable(_)
  decreases head.size
  claim value_from(term, head, values) is none or values.has(value_from(term, head, values))

  if head.size > 0 and values.size > 0 { variable_has_given_value(term, head[1..], values[1..]) }
}

spec fn is_possible(need: Need, question: Atom, rules: [Rule]) -> Bool {
  possible_goals(question, rules).has(PossibleGoal { name: need.goal.name, known: need.goal.known })
    and every value in need.values { possible_values(question, rules).has(value) }
}

proof fn constants_are_familiar(new: Rule, known: [Bool], program: Program, arranges: Bool) {
  require is_used_for(new, known, program, arranges)
  claim every atom in new.body {
    (every term in atom.terms { term is :variable(_) })
      or any rule in program.rules { rule.body.has(atom) }
  }
}

proof fn constant_is_possible(term: Term, atom: Atom, question: Atom, rules: [Rule]) {
  require atom.terms.has(term), any rule in rules { rule.body.has(atom) }
  claim possible_values(question, rules).has(value_from(term, [], []))

  atoms = [question] + rules.flat_map(rule => rule.body)
  prove atoms.has(atom)
}

proof fn condition_is_possible(
  next: Need,
  rule: Rule,
  at: Int,
  need: Need,
  program: Program,
  asking: Asking,
) {
  require is_possible(need, asking.question, program.rules)
  require is_used_for(rule, need.goal.known, program, asking.arranges),
    is_condition_need(next, rule, at, need, program)
  claim is_possible(next, asking.question, program.rules)

  used_rule_is_familiar(rule, need.goal.known, program, asking.arranges)
  constants_are_familiar(rule, need.goal.known, program, asking.arranges)
  pattern_is_listed(next.goal.name, next.goal.known)
  prove every term in rule.body[at].terms {
    possible_values(asking.question, program.rules)
      .has(value_from(term, rule.head.terms, need.values))
  } by {
    if term is :variable(_) {
      variable_has_given_value(term, rule.head.terms, need.values)
    } else {
      constant_is_possible(term, rule.body[at], asking.question, program.rules)
    }
  }
}

proof fn need_is_possible(need: Need, earlier: [Need], program: Program, asking: Asking) {
  require arises_from(need, earlier, program, asking)
  decreases earlier.size
  claim is_possible(need, asking.question, program.rules)

  pattern_is_listed(need.goal.name, need.goal.known)
  last = earlier.last() else return
  need_is_possible(last, earlier[..earlier.size - 1], program, asking)
  prove every rule: Rule {
    every at in 0..rule.body.size {
      if is_used_for(rule, last.goal.known, program, asking.arranges)
          and is_condition_need(need, rule, at, last, program) {
        is_possible(need, asking.question, program.rules)
      }
    }
  } by {
    condition_is_possible(need, rule, at, last, program, asking)
  }
}

spec fn as_possible(need: Need) -> PossibleNeed {
  PossibleNeed {
    goal: PossibleGoal { name: need.goal.name, known: need.goal.known },
    values: need.values,
  }
}

pub proof fn needs_are_bounded(needs: [Need], program: Program, asking: Asking) {
  require needs.all_distinct(need => need), every need in needs { arises(need, program, asking) }
  claim needs.size <= possible_needs(asking.question, program.rules).size

  possible = possible_needs(asking.question, program.rules)
  prove every need in needs {
    every earlier: Needs {
      if arises_from(need, earlier.items, program, asking) { possible.has(as_possible(need)) }
    }
  } by {
    need_is_possible(need, earlier.items, program, asking)
    values_are_listed(
      as_possible(need).goal,
      possible_values(asking.question, program.rules),
      need.values,
    )
  }

  pigeonhole(needs, need => as_possible(need), possible)
}
