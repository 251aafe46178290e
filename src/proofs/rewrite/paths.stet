// Why an arranged rule can replace the one that was written. A chain holds just where a path of its
// links does, and each form of step can build any path from shorter ones. None of this runs.
import ../../definitions/arrangement {
  has_form, is_arranged, is_base, is_step, is_step_through, is_used_for, link_of,
}
import ../../definitions/meaning {
  Assignment, Derivation, Inference, are_shown, concludes, follows, holds, instance, is_shown,
  is_valid, value_of,
}
import ../../syntax { Atom, Fact, Program, Relation, Rule, Term }
import ../derivations { conditions_are_shown, rule_applies }

// The rules have the same conditions in any order, or are two forms of a chain's step.
pub spec fn can_replace(new: Rule, rule: Rule, program: Program) -> Bool {
  new.head == rule.head
    and ((every atom: Atom { new.body.has(atom) == rule.body.has(atom) })
      or link_of(program, rule.head.relation.name) is some(link)
        and is_step(rule, link)
        and is_step(new, link))
}

pub proof fn arranged_can_replace(new: Rule, rule: Rule, known: [Bool], program: Program) {
  require is_arranged(new, rule, known, program)
  claim can_replace(new, rule, program)
}

// Each condition has a relation, and a number of arguments, that one of the user's conditions has.
pub proof fn conditions_are_familiar(new: Rule, rule: Rule, program: Program) {
  require program.rules.has(rule), can_replace(new, rule, program)
  claim every atom in new.body { is_familiar(atom, program.rules) }
}

pub proof fn used_rule_is_familiar(new: Rule, known: [Bool], program: Program, arranges: Bool) {
  require is_used_for(new, known, program, arranges)
  claim every atom in new.body { is_familiar(atom, program.rules) }
}

pub spec fn is_familiar(atom: Atom, rules: [Rule]) -> Bool {
  any rule in rules {
    any other in rule.body {
      other.relation == atom.relation and other.terms.size == atom.terms.size
    }
  }
}

// Pairs of notes, each of which starts where the one before it ends.
pub spec data Path { links: List<List<List<u8>>> }

pub spec fn connects(links: [[[u8]]], row: [[u8]]) -> Bool {
  links.size > 0
    and row.size == 2
    and (every pair in links { pair.size == 2 })
    and links[0][0] == row[0]
    and links[links.size - 1][1] == row[1]
    and every at in 1..links.size { links[at - 1][1] == links[at][0] }
}

proof fn paths_join(first: [[[u8]]], second: [[[u8]]], a: [u8], b: [u8], c: [u8]) {
  require connects(first, [a, b]), connects(second, [b, c])
  claim connects(first + second, [a, c])
}

pub spec fn is_chain(program: Program, relation: Relation, link: Relation) -> Bool {
  (every rule in program.rules { rule.is_plain() })
    and relation.role is :plain
    and link_of(program, relation.name) == link
}

proof fn chain_has_two_rules(program: Program, relation: Relation, link: Relation) {
  require is_chain(program, relation, link)
  claim link != relation,
    link.role is :plain,
    every fact in program.facts { fact.name != relation.name }
  claim any rule in program.rules { rule.head.relation == relation and is_base(rule, link) }
  claim any rule in program.rules { rule.head.relation == relation and is_step(rule, link) }
  claim every rule in program.rules {
    if rule.head.relation == relation { is_base(rule, link) or is_step(rule, link) }
  }
}

pub spec fn has_shown_path(facts: [Fact], steps: [Inference], link: Relation, row: [[u8]]) -> Bool {
  any path: Path {
    connects(path.links, row) and every pair in path.links { is_shown(facts, steps, link, pair) }
  }
}

proof fn shown_by(facts: [Fact], steps: [Inference], link: Relation, row: [[u8]], path: Path) {
  require connects(path.links, row), every pair in path.links { is_shown(facts, steps, link, pair) }
  claim has_shown_path(facts, steps, link, row)
}

proof fn path_is_still_shown(facts: [Fact], steps: [Inference], link: Relation, row: [[u8]]) {
  require steps.size > 0, has_shown_path(facts, steps[..steps.size - 1], link, row)
  claim has_shown_path(facts, steps, link, row)
}

proof fn shown_paths_join(
  facts: [Fact],
  steps: [Inference],
  link: Relation,
  a: [u8],
  b: [u8],
  c: [u8],
) {
  require has_shown_path(facts, steps, link, [a, b]), has_shown_path(facts, steps, link, [b, c])
  claim has_shown_path(facts, steps, link, [a, c])

  prove every first: Path {
    if connects(first.links, [a, b])
        and (every pair in first.links { is_shown(facts, steps, link, pair) }) {
      has_shown_path(facts, steps, link, [a, c])
    }
  } by {
    prove every second: Path {
      if connects(second.links, [b, c])
          and (every pair in second.links { is_shown(facts, steps, link, pair) }) {
        has_shown_path(facts, steps, link, [a, c])
      }
    } by {
      paths_join(first.links, second.links, a, b, c)
      shown_by(facts, steps, link, [a, c], Path { links: first.links + second.links })
    }
  }
}

// By induction on the derivation. Each of the path's links was shown before the row was, which
// matters if the link depends on the chain.
pub proof fn chain_has_path(
  program: Program,
  relation: Relation,
  link: Relation,
  steps: [Inference],
  row: [[u8]],
) {
  require is_chain(program, relation, link)
  require is_valid(program.facts, program.rules, steps),
    is_shown(program.facts, steps, relation, row)
  decreases (steps.size, 0)
  claim steps.size > 0, has_shown_path(program.facts, steps[..steps.size - 1], link, row)

  // The row wasn't given, so the base or the step concluded it.
  chain_has_two_rules(program, relation, link)
  last = steps[steps.size - 1]
  earlier = steps[..steps.size - 1]
  if not concludes(last, relation, row) {
    part_has_path(program, relation, link, earlier, relation, row)
    return
  }

  rule = last.rule
  prove every atom in rule.body {
    has_shown_path(program.facts, earlier, link, instance(atom.terms, last.assignment))
  } by {
    part_has_path(
      program,
      relation,
      link,
      earlier,
      atom.relation,
      instance(atom.terms, last.assignment),
    )
  }

  if is_base(rule, link) { return }

  step_joins_paths(program.facts, earlier, link, rule, last.assignment)
}

proof fn part_has_path(
  program: Program,
  relation: Relation,
  link: Relation,
  steps: [Inference],
  used: Relation,
  row: [[u8]],
) {
  require is_chain(program, relation, link), used == relation or used == link and row.size == 2
  require is_valid(program.facts, program.rules, steps), is_shown(program.facts, steps, used, row)
  decreases (steps.size, 1)
  claim has_shown_path(program.facts, steps, link, row)

  if used == relation {
    chain_has_path(program, relation, link, steps, row)
    path_is_still_shown(program.facts, steps, link, row)
  } else {
    shown_by(program.facts, steps, link, row, Path { links: [row] })
  }
}

proof fn step_joins_paths(
  facts: [Fact],
  steps: [Inference],
  link: Relation,
  rule: Rule,
  assignment: Assignment,
) {
  require is_step(rule, link)
  require every atom in rule.body {
    has_shown_path(facts, steps, link, instance(atom.terms, assignment))
  }

  claim has_shown_path(facts, steps, link, instance(rule.head.terms, assignment))

  prove every middle: Term {
    if is_step_through(rule, link, middle) {
      has_shown_path(facts, steps, link, instance(rule.head.terms, assignment))
    }
  } by {
    a = value_of(rule.head.terms[0], assignment)
    b = value_of(middle, assignment)
    c = value_of(rule.head.terms[1], assignment)
    shown_paths_join(facts, steps, link, a, b, c)
  }
}

// The row is one of the path's links, or a fact of the chain that fewer of them connect.
pub spec fn is_part_of(
  links: [[[u8]]],
  link: Relation,
  chain: Relation,
  relation: Relation,
  row: [[u8]],
) -> Bool {
  relation == link and links.has(row)
    or relation == chain and any part: Path {
      connects(part.links, row)
        and part.links.size < links.size
        and every pair in part.links { links.has(pair) }
    }
}

// With those values, the rule concludes the row from parts of the path.
pub spec fn builds(
  rule: Rule,
  assignment: Assignment,
  links: [[[u8]]],
  link: Relation,
  row: [[u8]],
) -> Bool {
  instance(rule.head.terms, assignment) == row and every atom in rule.body {
    is_part_of(links, link, rule.head.relation, atom.relation, instance(atom.terms, assignment))
  }
}

// One link takes the chain's base, and more take its step.
pub spec fn suits(rule: Rule, link: Relation, length: Int) -> Bool {
  if length == 1 { is_base(rule, link) } else { is_step(rule, link) }
}

pub proof fn some_rule_suits(program: Program, relation: Relation, link: Relation, length: Int) {
  require is_chain(program, relation, link)
  claim any rule in program.rules {
    rule.head.relation == relation and rule.head.terms.size == 2 and suits(rule, link, length)
  }
}

// Gives a and c the row's values, and every other variable up to b the middle one.
spec fn assignment_for(
  a: Term,
  b: Term,
  c: Term,
  start: [u8],
  middle: [u8],
  end: [u8],
) -> Assignment {
  claim if a is :variable(_) and b is :variable(_) and c is :variable(_) and a != c {
    value_of(a, result) == start
      and value_of(c, result) == end
      and (a == b or b == c or value_of(b, result) == middle)
  }

  (:variable(first), :variable(second), :variable(last)) = (a, b, c)
    else return Assignment { values: [] }
  Assignment {
    values: range_list(0, first + second + last + 1)
      .map(number => if number == first { start } else if number == last { end } else { middle }),
  }
}

pub proof fn any_form_builds(
  new: Rule,
  rule: Rule,
  program: Program,
  link: Relation,
  links: [[[u8]]],
  row: [[u8]],
) {
  require is_chain(program, rule.head.relation, link), can_replace(new, rule, program)
  require connects(links, row), suits(rule, link, links.size)
  claim any assignment: Assignment { builds(new, assignment, links, link, row) }

  if links.size == 1 {
    assignment = assignment_for(
      rule.head.terms[0],
      rule.head.terms[0],
      rule.head.terms[1],
      row[0],
      row[0],
      row[1],
    )
    prove instance(rule.head.terms, assignment) == row
    prove instance(rule.body[0].terms, assignment) == row
    prove links[0] == row
    prove builds(rule, assignment, links, link, row)
    prove builds(new, assignment, links, link, row)
  } else if is_step(new, link) {
    step_builds(new, link, links, row)
  } else {
    step_builds(rule, link, links, row)
    prove every assignment: Assignment {
      if builds(rule, assignment, links, link, row) { builds(new, assignment, links, link, row) }
    }
  }
}

proof fn step_builds(rule: Rule, link: Relation, links: [[[u8]]], row: [[u8]]) {
  require is_step(rule, link), connects(links, row), links.size > 1
  claim any assignment: Assignment { builds(rule, assignment, links, link, row) }

  own = rule.head.relation
  prove every b: Term {
    if is_step_through(rule, link, b) {
      any assignment: Assignment { builds(rule, assignment, links, link, row) }
    }
  } by {
    if has_form(rule, own, link, b) {
      form_builds(rule, own, link, b, link, links, row, links.size - 1)
    } else if has_form(rule, link, own, b) {
      form_builds(rule, link, own, b, link, links, row, 1)
    } else {
      form_builds(rule, own, own, b, link, links, row, 1)
    }
  }
}

// The first condition takes the links before `cut`, and the second takes the rest.
proof fn form_builds(
  rule: Rule,
  first: Relation,
  second: Relation,
  b: Term,
  link: Relation,
  links: [[[u8]]],
  row: [[u8]],
  cut: Int,
) {
  require has_form(rule, first, second, b), connects(links, row), 0 < cut < links.size
  require first == rule.head.relation or first == link and cut == 1
  require second == rule.head.relation or second == link and cut == links.size - 1
  claim any assignment: Assignment { builds(rule, assignment, links, link, row) }

  (start, middle, end) = (row[0], links[cut][0], row[1])
  assignment = assignment_for(rule.head.terms[0], b, rule.head.terms[1], start, middle, end)
  slice_is_part(links, link, rule.head.relation, first, 0, cut, [start, middle])
  slice_is_part(links, link, rule.head.relation, second, cut, links.size, [middle, end])
  prove instance(rule.head.terms, assignment) == row
  prove every atom in rule.body {
    atom.relation == first and instance(atom.terms, assignment) == [start, middle]
      or atom.relation == second and instance(atom.terms, assignment) == [middle, end]
  }

  prove builds(rule, assignment, links, link, row)
}

proof fn slice_is_part(
  links: [[[u8]]],
  link: Relation,
  chain: Relation,
  relation: Relation,
  start: Int,
  end: Int,
  row: [[u8]],
) {
  require 0 <= start < end <= links.size, end - start < links.size, connects(links[start..end], row)
  require relation == chain or relation == link and end - start == 1
  claim is_part_of(links, link, chain, relation, row)
}

spec fn all_follow(program: Program, link: Relation, links: [[[u8]]]) -> Bool {
  every pair in links { follows(program.facts, program.rules, link, pair) }
}

// By induction on the path.
proof fn path_follows(
  program: Program,
  relation: Relation,
  link: Relation,
  links: [[[u8]]],
  row: [[u8]],
) {
  require is_chain(program, relation, link), connects(links, row), all_follow(program, link, links)
  decreases (links.size, 1)
  claim follows(program.facts, program.rules, relation, row)

  // One of the user's own two rules builds the row from shorter paths.
  some_rule_suits(program, relation, link, links.size)
  prove every rule in program.rules {
    if rule.head.relation == relation and suits(rule, link, links.size) {
      follows(program.facts, program.rules, relation, row)
    }
  } by {
    any_form_builds(rule, rule, program, link, links, row)
    prove every assignment: Assignment {
      if builds(rule, assignment, links, link, row) {
        follows(program.facts, program.rules, relation, row)
      }
    } by {
      prove every atom in rule.body { holds(program.facts, program.rules, atom, assignment) } by {
        part_follows(
          program,
          relation,
          link,
          links,
          atom.relation,
          instance(atom.terms, assignment),
        )
      }

      rule_applies(program.facts, program.rules, rule, assignment)
    }
  }
}

proof fn part_follows(
  program: Program,
  chain: Relation,
  link: Relation,
  links: [[[u8]]],
  relation: Relation,
  row: [[u8]],
) {
  require is_chain(program, chain, link), all_follow(program, link, links)
  require is_part_of(links, link, chain, relation, row)
  decreases (links.size, 0)
  claim follows(program.facts, program.rules, relation, row)

  prove every part: Path {
    if connects(part.links, row)
        and part.links.size < links.size
        and (every pair in part.links { links.has(pair) }) {
      follows(program.facts, program.rules, chain, row)
    }
  } by {
    path_follows(program, chain, link, part.links, row)
  }
}

// Where a replacement's conditions follow from the user's own rules, so does its head.
pub proof fn replacement_applies(new: Rule, rule: Rule, program: Program, assignment: Assignment) {
  require every each in program.rules { each.is_plain() }
  require program.rules.has(rule), can_replace(new, rule, program)
  require every atom in new.body { holds(program.facts, program.rules, atom, assignment) }
  claim holds(program.facts, program.rules, new.head, assignment)

  if every atom: Atom { new.body.has(atom) == rule.body.has(atom) } {
    rule_applies(program.facts, program.rules, rule, assignment)
    return
  }

  link = link_of(program, rule.head.relation.name) else return
  relation = rule.head.relation
  row = instance(new.head.terms, assignment)
  conditions_are_shown(program.facts, program.rules, new.body, assignment)
  prove every derivation: Derivation {
    if is_valid(program.facts, program.rules, derivation.steps)
        and are_shown(program.facts, derivation.steps, new.body, assignment) {
      follows(program.facts, program.rules, relation, row)
    }
  } by {
    prove every atom in new.body {
      has_shown_path(program.facts, derivation.steps, link, instance(atom.terms, assignment))
    } by {
      part_has_path(
        program,
        relation,
        link,
        derivation.steps,
        atom.relation,
        instance(atom.terms, assignment),
      )
    }

    step_joins_paths(program.facts, derivation.steps, link, new, assignment)
    prove every path: Path {
      if connects(path.links, row)
          and (every pair in path.links { is_shown(program.facts, derivation.steps, link, pair) }) {
        follows(program.facts, program.rules, relation, row)
      }
    } by {
      path_follows(program, relation, link, path.links, row)
    }
  }
}
