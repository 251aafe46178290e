// The proof that rules with the shape of a magic sets rewrite derive only relevant facts. None of
// this runs.
//
// `out` is the rewritten rules, and `derived` has the name of each relation that has rules.
import ../../definitions/arrangement { is_used_for }
import ../../definitions/meaning {
  Assignment, Derivation, Inference, concludes, follows, holds, instance, is_given, is_shown,
  is_valid,
}
import ../../definitions/omission { Asking, is_left_out }
import ../../definitions/relevance {
  Attempt, Request, Trail, is_condition_pattern, is_needed, is_question_pattern, is_relevant,
  known_only, leads_to, makes_request,
}
import ../../rewrite { Goal }
import ../../syntax { Atom, Program, Relation, Rule, Term }
import ./equivalence { are_faithful, is_copy, known_values, nothing_is_invented, stands_for }
import ./paths { used_rule_is_familiar }
import ./promises { is_cut_from, is_demand_for, passes_left_to_right }

pub spec fn demands_question(new: Rule, question: Atom) -> Bool {
  new.head.relation.role is :demand(known)
    and is_question_pattern(known, question)
    and is_demand_for(new.head, question, known)
}

// The new rule demands one of the rule's conditions, and has the head's demand and all the earlier
// conditions as its body.
pub spec fn demands_condition(new: Rule, rule: Rule, derived: Set<Text>) -> Bool {
  at = new.body.size - 1
  0 <= at < rule.body.size
    and new.body[0].relation.role is :demand(head_known)
    and head_known.size == rule.head.terms.size
    and is_demand_for(new.body[0], rule.head, head_known)
    and (every before in 0..at { stands_for(new.body[before + 1], rule.body[before], derived) })
    and new.head.relation.role is :demand(known)
    and is_condition_pattern(known, rule, head_known, at)
    and is_demand_for(new.head, rule.body[at], known)
}

// It does that for one of the user's rules, as that's used for the pattern of the head's demand,
// and not for one that's left out.
pub spec fn demands_used_condition(
  new: Rule,
  program: Program,
  asking: Asking,
  derived: Set<Text>,
) -> Bool {
  new.body.size > 0 and new.body[0].relation.role is :demand(known) and any rule: Rule {
    is_used_for(rule, known, program, asking.arranges)
      and not is_left_out(rule.head, Goal { name: rule.head.relation.name, known }, program, asking)
      and demands_condition(new, rule, derived)
  }
}

pub spec fn is_sparing(
  new: Rule,
  question: Atom,
  program: Program,
  arranges: Bool,
  derived: Set<Text>,
) -> Bool {
  if new.head.relation.role is :demand(_) {
    demands_question(new, question)
      or demands_used_condition(new, program, Asking { question, arranges }, derived)
  }
}

pub proof fn demands_are_for_conditions(
  demands: [Rule],
  guarded: Rule,
  rule: Rule,
  derived: Set<Text>,
) {
  require is_copy(guarded, rule, derived), passes_left_to_right(guarded.body)
  require guarded.head.relation.role is :specialized(_)
  require every new in demands { is_cut_from(new, guarded.body) }
  claim every new in demands { demands_condition(new, rule, derived) }
}

pub proof fn only_relevant_follows(
  out: [Rule],
  program: Program,
  arranges: Bool,
  derived: Set<Text>,
  question: Atom,
  relation: Relation,
  row: [[u8]],
) {
  require are_faithful(out, program, derived)
  require every new in out { is_sparing(new, question, program, arranges, derived) }
  claim if follows(program.facts, out, relation, row) {
    is_relevant(program, arranges, question, relation, row)
  }

  prove every derivation: Derivation {
    if is_valid(program.facts, out, derivation.steps)
        and is_shown(program.facts, derivation.steps, relation, row) {
      is_relevant(program, arranges, question, relation, row)
    }
  } by {
    shown_is_relevant(out, program, arranges, derived, question, derivation.steps, relation, row)
  }
}

// By induction on the derivation: a step's first condition is a demand, which the question needs.
proof fn shown_is_relevant(
  out: [Rule],
  program: Program,
  arranges: Bool,
  derived: Set<Text>,
  question: Atom,
  steps: [Inference],
  relation: Relation,
  row: [[u8]],
) {
  require are_faithful(out, program, derived)
  require every new in out { is_sparing(new, question, program, arranges, derived) }
  require is_valid(program.facts, out, steps), is_shown(program.facts, steps, relation, row)
  decreases steps.size
  claim is_relevant(program, arranges, question, relation, row)

  if is_given(program.facts, relation, row) { return }
  last = steps[steps.size - 1]
  earlier = steps[..steps.size - 1]
  if not concludes(last, relation, row) {
    shown_is_relevant(out, program, arranges, derived, question, earlier, relation, row)
    return
  }

  new = last.rule
  if demands_question(new, question) {
    question_is_needed(program, arranges, question, new, last.assignment)
    return
  }

  first = new.body[0]
  shown_is_relevant(
    out,
    program,
    arranges,
    derived,
    question,
    earlier,
    first.relation,
    instance(first.terms, last.assignment),
  )
  if relation.role is :specialized(known) {
    known_values(new.head.terms, known, last.assignment)
    nothing_is_invented(out, program, derived, steps, relation, row)
    return
  }

  :demand(head_known) = first.relation.role else return
  prove every rule: Rule {
    if is_used_for(rule, head_known, program, arranges) and demands_condition(new, rule, derived) {
      is_relevant(program, arranges, question, relation, row)
    }
  } by {
    used_rule_is_familiar(rule, head_known, program, arranges)
    prove every before in 0..new.body.size - 1 {
      holds(program.facts, program.rules, rule.body[before], last.assignment)
    } by {
      nothing_is_invented(
        out,
        program,
        derived,
        earlier,
        new.body[before + 1].relation,
        instance(rule.body[before].terms, last.assignment),
      )
    }

    condition_is_needed(program, arranges, derived, question, new, rule, last.assignment)
  }
}

proof fn question_is_needed(
  program: Program,
  arranges: Bool,
  question: Atom,
  new: Rule,
  assignment: Assignment,
) {
  require demands_question(new, question)
  claim is_relevant(
    program,
    arranges,
    question,
    new.head.relation,
    instance(new.head.terms, assignment),
  )

  :demand(known) = new.head.relation.role else return
  request = Request {
    name: question.relation.name,
    known,
    values: instance(new.head.terms, assignment),
  }

  known_values(question.terms, known, assignment)
  constants_are_fixed(question.terms, known, assignment)
  needed_by(program, arranges, question, request, Trail { attempts: [] })
}

proof fn constants_are_fixed(terms: [Term], known: [Bool], assignment: Assignment) {
  require known.size == terms.size,
    every at in 0..terms.size { known[at] == (terms[at] is :constant(_)) }
  decreases terms.size
  claim known_only(instance(terms, assignment), known)
    == known_only(instance(terms, Assignment { values: [] }), known)

  if terms.size > 0 {
    last = terms.size - 1
    constants_are_fixed(terms[..last], known[..last], assignment)
  }
}

proof fn condition_is_needed(
  program: Program,
  arranges: Bool,
  derived: Set<Text>,
  question: Atom,
  new: Rule,
  rule: Rule,
  assignment: Assignment,
) {
  require demands_condition(new, rule, derived)
  require new.body[0].relation.role is :demand(pattern)
    and is_used_for(rule, pattern, program, arranges)
  require is_relevant(
    program,
    arranges,
    question,
    new.body[0].relation,
    instance(new.body[0].terms, assignment),
  )
  require every before in 0..new.body.size - 1 {
    holds(program.facts, program.rules, rule.body[before], assignment)
  }

  claim is_relevant(
    program,
    arranges,
    question,
    new.head.relation,
    instance(new.head.terms, assignment),
  )

  :demand(head_known) = new.body[0].relation.role else return
  :demand(known) = new.head.relation.role else return
  at = new.body.size - 1
  request = Request {
    name: rule.head.relation.name,
    known: head_known,
    values: instance(new.body[0].terms, assignment),
  }

  next = Request {
    name: new.head.relation.name,
    known,
    values: instance(new.head.terms, assignment),
  }

  attempt = Attempt { request, rule, assignment, at }
  known_values(rule.head.terms, head_known, assignment)
  known_values(rule.body[at].terms, known, assignment)
  prove makes_request(program, arranges, attempt, next)
  prove every trail: Trail {
    if leads_to(program, arranges, question, trail.attempts, request) {
      is_needed(program, arranges, question, next)
    }
  } by {
    longer = trail.attempts + [attempt]
    prove longer[..trail.attempts.size] == trail.attempts
    needed_by(program, arranges, question, next, Trail { attempts: longer })
  }
}

proof fn needed_by(
  program: Program,
  arranges: Bool,
  question: Atom,
  request: Request,
  trail: Trail,
) {
  require leads_to(program, arranges, question, trail.attempts, request)
  claim is_needed(program, arranges, question, request)
}
