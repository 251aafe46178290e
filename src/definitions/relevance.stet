// What a question needs, for claims. It's defined from the user's own rules, by working back from
// the question, and knows nothing of the rules that the rewrite writes. If `arranges` is set, each
// rule is taken as it's arranged for the request. None of this runs.
import ../rewrite { Goal }
import ../syntax { Atom, Program, Relation, Rule, Term }
import ./arrangement { is_used_for }
import ./meaning { Assignment, follows, holds, instance, is_given }
import ./omission { Asking, is_left_out }

// A request for the facts of a relation that have `values` as their known arguments.
pub spec data Request { name: List<u8>, known: List<Bool>, values: List<List<u8>> }

// A rule is used for a request, and has got as far as its condition `at`.
pub spec data Attempt { request: Request, rule: Rule, assignment: Assignment, at: Int }

pub spec data Trail { attempts: List<Attempt> }

// Returns the items at the positions that are known.
pub spec fn known_only<T: Exact>(items: [T], known: [Bool]) -> [T] {
  if items.size == 0 or known.size != items.size { return [] }
  last = items.size - 1
  known_only(items[..last], known[..last]) + if known[last] { [items[last]] } else { [] }
}

pub spec fn is_supplied(term: Term, conditions: [Atom]) -> Bool {
  term is :variable(_) and any atom in conditions { atom.terms.has(term) }
}

pub spec fn is_request_for(request: Request, atom: Atom, assignment: Assignment) -> Bool {
  request.name == atom.relation.name
    and request.known.size == atom.terms.size
    and request.values == known_only(instance(atom.terms, assignment), request.known)
}

// A question knows its constants.
pub spec fn is_question_pattern(known: [Bool], question: Atom) -> Bool {
  known == question.terms.map(term => term is :constant(_))
}

// A condition knows the variables that the head was given, and those of the conditions before it.
pub spec fn is_condition_pattern(known: [Bool], rule: Rule, head_known: [Bool], at: Int) -> Bool {
  if not (0 <= at < rule.body.size) { return false }
  terms = rule.body[at].terms
  known.size == terms.size and every column in 0..terms.size {
    known[column]
      == (terms[column] is :variable(_)
          and known_only(rule.head.terms, head_known).has(terms[column])
        or is_supplied(terms[column], rule.body[..at]))
  }
}

// The rule's head fits the attempt's request, and the conditions before `at` really hold, so the
// next one is requested.
pub spec fn makes_request(
  program: Program,
  arranges: Bool,
  attempt: Attempt,
  next: Request,
) -> Bool {
  rule = attempt.rule
  is_used_for(rule, attempt.request.known, program, arranges)
    and 0 <= attempt.at < rule.body.size
    and is_request_for(attempt.request, rule.head, attempt.assignment)
    and (every before in 0..attempt.at {
      holds(program.facts, program.rules, rule.body[before], attempt.assignment)
    })
    and is_condition_pattern(next.known, rule, attempt.request.known, attempt.at)
    and is_request_for(next, rule.body[attempt.at], attempt.assignment)
}

// The attempts lead from the question to the request, so no circle of requests can justify itself.
pub spec fn leads_to(
  program: Program,
  arranges: Bool,
  question: Atom,
  attempts: [Attempt],
  request: Request,
) -> Bool {
  last = attempts.last()
    else return is_question_pattern(request.known, question)
      and is_request_for(request, question, Assignment { values: [] })

  leads_to(program, arranges, question, attempts[..attempts.size - 1], last.request)
    and makes_request(program, arranges, last, request)
}

pub spec fn is_needed(program: Program, arranges: Bool, question: Atom, request: Request) -> Bool {
  any trail: Trail {
    leads_to(program, arranges, question, trail.attempts, request)
  }
}

// A demand is relevant if the question needs it, and a specialized fact if it's a true answer to
// something that the question needs. The user's own relations may have only what was given.
pub spec fn is_relevant(
  program: Program,
  arranges: Bool,
  question: Atom,
  relation: Relation,
  row: [[u8]],
) -> Bool {
  name = relation.name
  match relation.role {
    :plain => is_given(program.facts, relation, row)
    :demand(known) => is_needed(program, arranges, question, Request { name, known, values: row })
    :specialized(known) => follows(program.facts, program.rules, Relation { name }, row)
      and is_needed(program, arranges, question, Request {
        name,
        known,
        values: known_only(row, known),
      })
    :partial(_) => false
  }
}

pub spec fn is_rule_for(rule: Rule, goal: Goal) -> Bool {
  rule.head.relation.name == goal.name and rule.head.terms.size == goal.known.size
}

// One of the goal's remaining rules has a condition that wants `next`, whatever the facts are.
pub spec fn calls(program: Program, asking: Asking, goal: Goal, next: Goal) -> Bool {
  any rule: Rule {
    is_used_for(rule, goal.known, program, asking.arranges)
      and is_rule_for(rule, goal)
      and not is_left_out(rule.head, goal, program, asking)
      and any at in 0..rule.body.size {
        rule.body[at].relation.name == next.name
          and is_condition_pattern(next.known, rule, goal.known, at)
      }
  }
}

// The first goal is the question's, and each of the others is called by an earlier one.
pub spec fn are_reached(goals: [Goal], question: Atom, program: Program, arranges: Bool) -> Bool {
  every at in 0..goals.size {
    if at == 0 {
      goals[at].name == question.relation.name and is_question_pattern(goals[at].known, question)
    } else {
      any before in 0..at {
        calls(program, Asking { question, arranges }, goals[before], goals[at])
      }
    }
  }
}

// The rule is the question's own demand, or else it begins with the demand for one of the goals.
pub spec fn works_for(rule: Rule, goals: [Goal]) -> Bool {
  first = rule.body.first() else rule.head
  first.relation.role is :demand(known) and goals.has(Goal { name: first.relation.name, known })
}
