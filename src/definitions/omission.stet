// Which rules are left out, for claims. It's defined from the user's own rules and the question,
// and shares no code with the search for them. None of this runs.
import ../needs { Need }
import ../rewrite { Goal }
import ../syntax { Atom, Program, Rule, Term }
import ./arrangement { has_rules, is_used_for }
import ./relevance { is_condition_pattern, is_question_pattern }

pub spec data Asking { question: Atom, arranges: Bool }

// The head is for the asked relation, and has a constant where the question has a different one.
pub spec fn is_ruled_out(head: Atom, question: Atom) -> Bool {
  head.relation.name == question.relation.name
    and head.terms.size == question.terms.size
    and any at in 0..head.terms.size {
      head.terms[at] is :constant(_)
        and question.terms[at] is :constant(_)
        and head.terms[at] != question.terms[at]
    }
}

pub spec fn fits(head: Atom, need: Need) -> Bool {
  head.relation.name == need.goal.name
    and head.terms.size == need.values.size
    and every at in 0..head.terms.size {
      if head.terms[at] is :constant(text) and need.values[at] is some(value) { text == value }
    }
}

// A question needs its own constants.
pub spec fn is_question_need(need: Need, question: Atom) -> Bool {
  need.goal.name == question.relation.name
    and is_question_pattern(need.goal.known, question)
    and need.values == question.terms.map(term => value_from(term, [], []))
}

// A constant is itself, and a variable has the first of the values that the head gives it.
pub spec fn value_from(term: Term, head: [Term], values: [Text?]) -> Text? {
  if term is :constant(text) { return text }
  if head.size == 0 or values.size == 0 { return none }
  if head[0] == term and values[0] is some(value) { return value }
  value_from(term, head[1..], values[1..])
}

// `next` is what the rule's condition needs, where its head meets `need`.
pub spec fn is_condition_need(
  next: Need,
  rule: Rule,
  at: Int,
  need: Need,
  program: Program,
) -> Bool {
  0 <= at < rule.body.size
    and has_rules(program, rule.body[at].relation.name)
    and next.goal.name == rule.body[at].relation.name
    and is_condition_pattern(next.goal.known, rule, need.goal.known, at)
    and next.values
      == rule.body[at].terms.map(term => value_from(term, rule.head.terms, need.values))
}

pub spec fn gives_rise(need: Need, next: Need, program: Program, arranges: Bool) -> Bool {
  any rule: Rule {
    is_used_for(rule, need.goal.known, program, arranges)
      and fits(rule.head, need)
      and any at in 0..rule.body.size { is_condition_need(next, rule, at, need, program) }
  }
}

pub spec data Needs { items: List<Need> }

// The earlier needs lead from the question to this one, so no circle of needs can justify itself.
pub spec fn arises_from(need: Need, earlier: [Need], program: Program, asking: Asking) -> Bool {
  last = earlier.last() else return is_question_need(need, asking.question)
  arises_from(last, earlier[..earlier.size - 1], program, asking)
    and gives_rise(last, need, program, asking.arranges)
}

pub spec fn arises(need: Need, program: Program, asking: Asking) -> Bool {
  any earlier: Needs { arises_from(need, earlier.items, program, asking) }
}

// More than 100,000 different needs arise, counting the question's own.
pub spec fn has_too_many_needs(program: Program, asking: Asking) -> Bool {
  any needs: Needs { are_too_many(needs.items, program, asking) }
}

pub spec fn are_too_many(needs: [Need], program: Program, asking: Asking) -> Bool {
  needs.size > 100_000
    and needs.all_distinct(need => need)
    and every need in needs { arises(need, program, asking) }
}

// The question rules out the rule with that head, and nothing may need it from the goal's version.
// Where there are too many needs, no rule is left out.
pub spec fn is_left_out(head: Atom, goal: Goal, program: Program, asking: Asking) -> Bool {
  is_ruled_out(head, asking.question)
    and not has_too_many_needs(program, asking)
    and every need: Need {
      if need.goal == goal and arises(need, program, asking) { not fits(head, need) }
    }
}
