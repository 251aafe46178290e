// Which relations the rewritten rules may use, for claims about their names. None of this runs.
import ../../rewrite { Goal }
import ../../syntax { Program, Question, Relation, Rule }
import ./equivalence { asks_for, is_copy }
import ./paths { is_familiar }
import ./promises { is_demand_of, is_version }

pub spec fn has_name(rule: Rule, name: [u8]) -> Bool {
  rule.head.relation.name == name or any atom in rule.body { atom.relation.name == name }
}

spec fn is_in_program(name: [u8], program: Program) -> Bool {
  (any fact in program.facts { fact.name == name })
    or any rule in program.rules { has_name(rule, name) }
}

// The name is in the user's facts, rules or question.
pub spec fn is_mentioned(name: [u8], program: Program, question: Question) -> Bool {
  question.atom.relation.name == name or is_in_program(name, program)
}

// The relation is one of the user's, or a helper for one of the goals.
pub spec fn is_in_use(
  relation: Relation,
  program: Program,
  question: Question,
  goals: [Goal],
) -> Bool {
  match relation.role {
    :plain => is_mentioned(relation.name, program, question)
    :specialized(known) | :demand(known) => goals.has(Goal { name: relation.name, known })
    :partial(_) => false
  }
}

pub spec fn are_in_use(rule: Rule, program: Program, question: Question, goals: [Goal]) -> Bool {
  is_in_use(rule.head.relation, program, question, goals)
    and every atom in rule.body { is_in_use(atom.relation, program, question, goals) }
}

// The relation is one of the user's, a helper for the goal, or one that `rules` puts in demand.
pub spec fn is_provided(relation: Relation, goal: Goal, rules: [Rule], program: Program) -> Bool {
  match relation.role {
    :plain => is_in_program(relation.name, program)
    :demand(_) => is_demand_of(relation, goal)
    :specialized(known) => is_version(relation, goal) or any rule in rules {
      is_demand_of(rule.head.relation, Goal { name: relation.name, known })
    }
    :partial(_) => false
  }
}

// `new` is the goal's copy of the rule, and `demands` puts its conditions in demand.
pub proof fn conditions_are_provided(
  new: Rule,
  rule: Rule,
  demands: [Rule],
  goal: Goal,
  program: Program,
  derived: Set<Text>,
) {
  require every atom in rule.body { is_familiar(atom, program.rules) }
  require is_copy(new, rule, derived), is_version(new.head.relation, goal)
  require every at in 0..new.body.size { asks_for(demands, new.body, at) }
  claim every atom in new.body { is_provided(atom.relation, goal, demands, program) }
}
