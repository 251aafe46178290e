// The proof that the rewrite ends: no goal is found twice, and there are only so many that it could
// find. None of this runs.
import ../../definitions/arrangement { is_used_for }
import ../../definitions/relevance { are_reached }
import ../../rewrite { Goal }
import ../../syntax { Atom, Program, Rule }
import ./paths { is_familiar, used_rule_is_familiar }
import ./promises { are_distinct }

spec data PossibleGoal { name: List<u8>, known: List<Bool> }

// Returns the atom's relation with every pattern of `size` arguments.
spec fn goals_for(name: [u8], size: Int) -> [PossibleGoal] {
  if size <= 0 { return [PossibleGoal { name, known: [] }] }
  shorter = goals_for(name, size - 1)
  shorter.map(goal => PossibleGoal { name, known: goal.known + [true] })
    + shorter.map(goal => PossibleGoal { name, known: goal.known + [false] })
}

pub spec fn possible_goals(question: Atom, rules: [Rule]) -> [PossibleGoal] {
  atoms = [question] + rules.flat_map(rule => rule.body)
  atoms.flat_map(atom => goals_for(atom.relation.name, atom.terms.size))
}

proof fn pattern_is_listed(name: [u8], known: [Bool]) {
  decreases known.size
  claim goals_for(name, known.size).has(PossibleGoal { name, known })

  if known.last() is some(last) {
    shorter = known[..known.size - 1]
    pattern_is_listed(name, shorter)
  }
}

pub proof fn goals_are_bounded(goals: [Goal], question: Atom, program: Program, arranges: Bool) {
  require are_distinct(goals), are_reached(goals, question, program, arranges)
  claim goals.size <= possible_goals(question, program.rules).size

  rules = program.rules
  prove every rule: Rule {
    every goal in goals {
      if is_used_for(rule, goal.known, program, arranges) {
        every atom in rule.body { is_familiar(atom, rules) }
      }
    }
  } by {
    used_rule_is_familiar(rule, goal.known, program, arranges)
  }

  prove every goal in goals {
    possible_goals(question, rules).has(PossibleGoal { name: goal.name, known: goal.known })
  } by {
    pattern_is_listed(goal.name, goal.known)
  }

  pigeonhole(
    goals,
    goal => PossibleGoal { name: goal.name, known: goal.known },
    possible_goals(question, rules),
  )
}
