// The magic sets rewrite, which passes known arguments through each rule from left to right.
import ./arranging { arrange }
import ./definitions/meaning { Assignment, Row, follows, holds }
import ./definitions/omission { Asking, has_too_many_needs, is_ruled_out }
import ./definitions/relevance {
  are_reached, calls, is_relevant, is_supplied, known_only, works_for,
}
import ./inquiry { Inquiry }
import ./needs { Omissions }
import ./proofs/rewrite/economy {
  demands_are_for_conditions, demands_used_condition, is_sparing, only_relevant_follows,
}
import ./proofs/rewrite/ending { goals_are_bounded, possible_goals }
import ./proofs/rewrite/equivalence {
  asks_for, copy_is_added, has_copies, has_facts_rule, holds_if_given, is_copy, is_faithful,
  is_rewrite, same_answers, serves, still_serves,
}
import ./proofs/rewrite/paths { arranged_can_replace, can_replace, conditions_are_familiar }
import ./proofs/rewrite/promises {
  are_distinct, full_count, has_owner, is_among, is_cut_from, is_demand_for, is_demand_of,
  is_version, keeps_arrangement, mirrors, passes_left_to_right, passes_on_facts, respects_known,
  should_stay, source_count, stays_in, version_rule_count,
}
import ./proofs/rewrite/ruling_out {
  copy_passes_on_needs, nothing_is_left_out, only_question_is_needed,
}
import ./proofs/rewrite/vocabulary { are_in_use, conditions_are_provided, is_in_use, is_provided }
import ./syntax { Atom, Pattern, Program, Question, Relation, Rule, Term }

// A relation that's wanted with one pattern of known arguments.
pub data Goal { name: Text, known: Pattern }

// A question knows its constants.
pub fn Goal.of(question: Atom) -> Goal {
  Goal { name: question.relation.name, known: question.terms.map(term => term is :constant(_)) }
}

// The rules run on the same facts as the original ones. `goals` is in the order of discovery.
pub data Rewritten { goals: List<Goal>, rules: List<Rule>, question: Question }

// If `arranges` is set, each goal's rules are first arranged for its pattern.
pub fn rewrite(program: Program, question: Question, arranges: Bool) -> Rewritten {
  require question.atom.relation.role is :plain, program.rules.all(rule => rule.is_plain())

  spec asking = Asking { question: question.atom, arranges }

  // It always returns, so the claims below cover every call.
  claim terminates
  claim never panics

  // Whatever values the question's variables have, it follows from both sets of rules or neither.
  claim result.question.atom.terms == question.atom.terms
  claim every assignment: Assignment {
    holds(program.facts, result.rules, result.question.atom, assignment)
      == holds(program.facts, program.rules, question.atom, assignment)
  }

  // Whatever follows from the new rules, helper facts included, is relevant to the question.
  claim every relation: Relation {
    every row: Row {
      if follows(program.facts, result.rules, relation, row.values) {
        is_relevant(program, arranges, question.atom, relation, row.values)
      }
    }
  }

  // Nothing is written for a goal that the question never reaches through the rules that stay.
  claim are_reached(result.goals, question.atom, program, arranges)
  claim every rule in result.rules { works_for(rule, result.goals) }

  // Each relation that will be printed is among those that `Naming.new` keeps apart.
  claim is_in_use(result.question.atom.relation, program, question, result.goals)
  claim every rule in result.rules { are_in_use(rule, program, question, result.goals) }

  // An argument is known just when the question or an earlier condition supplies it.
  claim if any rule in program.rules { rule.head.relation == question.atom.relation } {
    result.question.atom.relation.role is :specialized(known)
      and known == question.atom.terms.map(term => term is :constant(_))
  }

  claim every rule in result.rules { respects_known(rule) }

  // Each version's rules are as they were written, or else as they're arranged for its pattern.
  claim every rule in result.rules { keeps_arrangement(rule, program, arranges) }

  // A relation is specialized once for each pattern among the goals, and not at all for any other.
  claim every goal: Goal {
    version_rule_count(result.rules, goal)
      == if result.goals.has(goal) { source_count(program, goal, asking) } else { 0 }
  }

  // No version has a rule that should be left out of it.
  claim every rule in result.rules { should_stay(rule, program, asking) }

  // Each demand rule but the question's own is for a condition of a rule that's written out too.
  claim every at in 1..result.rules.size { has_owner(result.rules[at], result.rules) }

  // If no condition uses the asked relation, no rule that the question rules out is left, unless
  // there are too many needs.
  claim if not has_too_many_needs(program, asking) and every rule in program.rules {
    every atom in rule.body { atom.relation.name != question.atom.relation.name }
  } {
    every rule in result.rules {
      if rule.head.relation.role is :specialized(_) { not is_ruled_out(rule.head, question.atom) }
    }
  }

  // A question with no constants leaves nothing out, and nor does one with too many needs.
  claim if has_too_many_needs(program, asking)
      or every term in question.atom.terms { term is :variable(_) } {
    every goal in result.goals {
      version_rule_count(result.rules, goal) == full_count(program, goal)
    }
  }

  inquiry = Inquiry.new(program, question.atom, arranges)
  spec derived = inquiry.derived
  if not inquiry.derived.has(question.atom.relation.name) {
    prove every assignment: Assignment {
      holds(program.facts, [], question.atom, assignment)
        == holds(program.facts, program.rules, question.atom, assignment)
    } by {
      holds_if_given(program, [], question.atom, assignment)
      holds_if_given(program, program.rules, question.atom, assignment)
    }

    return Rewritten { goals: [], rules: [], question }
  }

  asked = Goal.of(question.atom)
  seed = Rule { head: demand(question.atom, asked.known), body: [], names: [] }
  omissions = Omissions.new(inquiry)
  var goals: List<Goal> = [asked], rules: List<Rule> = [seed], done = 0
  while done < goals.size {
    decreases possible_goals(question.atom, program.rules).size - done
    invariant 0 <= done <= goals.size
    invariant are_distinct(goals), are_reached(goals, question.atom, program, arranges)
    invariant every rule in rules { works_for(rule, goals) }
    invariant every rule in rules { are_in_use(rule, program, question, goals) }
    invariant every goal: Goal {
      version_rule_count(rules, goal)
        == if goals[..done].has(goal) { source_count(program, goal, asking) } else { 0 }
    }

    invariant rules.size > 0,
      rules[0].body.is_empty(),
      is_demand_for(rules[0].head, question.atom, asked.known)
    invariant every rule in rules { is_faithful(rule, program, derived) }
    invariant every rule in rules { is_sparing(rule, question.atom, program, arranges, derived) }
    invariant every at in 1..rules.size { has_owner(rules[at], rules) }
    invariant every rule in rules { is_among(rule.head.relation, goals) }
    invariant every at in 0..done { serves(rules, goals[at], program, derived, asking) }

    proof goals_are_bounded(goals, question.atom, program, arranges)
    added = rules_for(goals[done], inquiry, omissions)
    spec before = goals
    add_demanded_goals(added, edit goals)
    prove every at in before.size..goals.size { calls(program, asking, goals[done], goals[at]) }
    prove every rule in added { are_in_use(rule, program, question, goals) }
    prove every at in 0..=done { serves(rules + added, goals[at], program, derived, asking) } by {
      still_serves(
        if at < done { rules } else { added },
        rules + added,
        goals[at],
        program,
        derived,
        asking,
      )
    }

    rules.extend(added)
    done += 1
  }

  atom = specialized(question.atom, asked.known)
  prove is_rewrite(rules, program, derived, asking)
  prove every assignment: Assignment {
    holds(program.facts, rules, atom, assignment)
      == holds(program.facts, program.rules, question.atom, assignment)
  } by {
    same_answers(rules, program, derived, question.atom, atom, asked, rules[0], assignment, asking)
  }

  prove every relation: Relation {
    every row: Row {
      if follows(program.facts, rules, relation, row.values) {
        is_relevant(program, arranges, question.atom, relation, row.values)
      }
    }
  } by {
    only_relevant_follows(rules, program, arranges, derived, question.atom, relation, row.values)
  }

  proof only_question_is_needed(program, asking)
  proof nothing_is_left_out(program, asking)
  Rewritten { goals, rules, question: Question { ..question, atom } }
}

fn add_demanded_goals(rules: [Rule], edit goals: List<Goal>) {
  proved require are_distinct(goals)
  claim are_distinct(goals), (old goals).is_prefix_of(goals)
  claim every rule in rules { is_among(rule.head.relation, goals) }
  claim every at in (old goals).size..goals.size {
    any rule in rules { is_demand_of(rule.head.relation, goals[at]) }
  }

  for rule in rules {
    if rule.head.relation.role is :demand(known) {
      goals.push_unique(Goal { name: rule.head.relation.name, known })
    }
  }
}

// Returns the rules of the goal's version, with the demand rules for their conditions.
fn rules_for(goal: Goal, inquiry: Inquiry, omissions: Omissions) -> List<Rule> {
  spec program = inquiry.program
  spec derived = inquiry.derived
  spec asking = inquiry.asking()
  proved require omissions.are_right(program, asking)
  claim serves(result, goal, program, derived, asking)
  claim every rule in result { is_faithful(rule, program, derived) }
  claim every rule in result { respects_known(rule) }
  claim every rule in result { keeps_arrangement(rule, program, inquiry.arranges) }
  claim every rule in result { should_stay(rule, program, asking) }
  claim every rule in result { has_owner(rule, result) }
  claim version_rule_count(result, goal) == source_count(program, goal, asking)
  claim every rule in result {
    rule.head.relation.role is :demand(_) or is_version(rule.head.relation, goal)
  }

  claim every rule in result {
    rule.body.size > 0 and is_demand_of(rule.body[0].relation, goal)
  }

  claim every rule in result {
    every atom in rule.body { is_provided(atom.relation, goal, result, program) }
  }

  claim every new in result {
    if new.head.relation.role is :demand(_) {
      demands_used_condition(new, program, asking, derived)
    }
  }

  var added = List<Rule>()
  if inquiry.stored.has(goal.name) { added.push(stored_facts_rule(goal)) }
  for at, rule in inquiry.program.rules {
    invariant if inquiry.stored.has(goal.name) { has_facts_rule(added, goal) }

    // Each of the goal's rules so far has its copy, with the demands for its conditions.
    invariant has_copies(added, goal, program.rules[..at], program, derived, asking)
    invariant version_rule_count(added, goal)
      == program.rules[..at].count(each => stays_in(each, goal, program, asking))
        + if inquiry.stored.has(goal.name) { 1 } else { 0 }

    if rule.head.relation.name == goal.name
        and rule.head.terms.size == goal.known.size
        and not omissions.has(rule.head, goal) {
      source = arrange(rule, goal.known, inquiry) else rule
      prove can_replace(source, rule, program) by {
        if inquiry.arranges { arranged_can_replace(source, rule, goal.known, program) }
      }

      proof conditions_are_familiar(source, rule, program)
      guarded = specialize(source, goal.known, inquiry.derived)
      demands = demand_rules(guarded)
      proof demands_are_for_conditions(demands, guarded, source, derived)
      proof conditions_are_provided(guarded, source, demands, goal, program, derived)
      proof copy_passes_on_needs(guarded, source, goal, program, derived, asking)
      proof copy_is_added(
        added,
        demands,
        guarded,
        goal,
        source,
        program.rules[..=at],
        program,
        derived,
        asking,
      )
      added.extend(demands)
      added.push(guarded)
    }
  }

  added
}

// A relation may have facts as well as rules. This rule passes on those that are in demand.
fn stored_facts_rule(goal: Goal) -> Rule {
  claim respects_known(result), passes_on_facts(result)

  terms = List.filled_by(goal.known.size, number => Term.variable(number))
  atom = Atom { relation: Relation { name: goal.name }, terms }
  Rule {
    head: specialized(atom, goal.known),
    body: [demand(atom, goal.known), atom],
    names: List.filled_by(terms.size, number => "X{number + 1}"),
  }
}

// Returns a copy of the rule that only applies where its head is in demand. That demand is its
// first condition, and so it supplies the head's known variables just as any other condition would.
pub fn specialize(rule: Rule, known: Pattern, derived: Set<Text>) -> Rule {
  proved require rule.is_plain(), known.size == rule.head.terms.size
  claim respects_known(result), is_copy(result, rule, derived), mirrors(result, rule)
  claim result.head.relation.role is :specialized(pattern) and pattern == known

  var body: List<Atom> = [demand(rule.head, known)]
  for atom in rule.body {
    invariant is_demand_for(body[0], rule.head, known), passes_left_to_right(body)

    if derived.has(atom.relation.name) {
      body.push(specialized(atom, known_after(body, atom.terms)))
    } else {
      body.push(atom)
    }
  }

  Rule { head: specialized(rule.head, known), body, names: rule.names }
}

fn known_after(earlier: [Atom], terms: [Term]) -> Pattern {
  claim result.size == terms.size
  claim every at in 0..terms.size { result[at] == is_supplied(terms[at], earlier) }

  terms.map(term => term is :variable(_) and earlier.any(atom => atom.terms.has(term)))
}

// A specialized condition is in demand wherever the conditions before it hold.
fn demand_rules(guarded: Rule) -> List<Rule> {
  proved require passes_left_to_right(guarded.body)
  claim every at in 0..guarded.body.size { asks_for(result, guarded.body, at) }
  claim every rule in result { is_cut_from(rule, guarded.body) }
  claim every rule in result {
    respects_known(rule) and rule.head.relation.role is :demand(_)
  }

  var rules = List<Rule>()
  for at, atom in guarded.body {
    :specialized(known) = atom.relation.role else continue
    head = demand(atom, known)

    // Left recursion asks for the very demand that it was given, which would add nothing.
    if head != guarded.body[0] {
      rules.push(Rule { head, body: guarded.body[..at], names: guarded.names })
    }
  }

  rules
}

fn specialized(atom: Atom, known: Pattern) -> Atom {
  Atom {
    relation: Relation { name: atom.relation.name, role: :specialized(known) },
    terms: atom.terms,
  }
}

pub fn demand(atom: Atom, known: Pattern) -> Atom {
  proved require known.size == atom.terms.size
  claim is_demand_for(result, atom, known)
  claim every term in result.terms {
    any at in 0..known.size { known[at] and atom.terms[at] == term }
  }

  var terms = List<Term>()
  for at, term in atom.terms {
    invariant terms == known_only(atom.terms[..at], known[..at])

    if known[at] { terms.push(term) }
  }

  Atom { relation: Relation { name: atom.relation.name, role: :demand(known) }, terms }
}
