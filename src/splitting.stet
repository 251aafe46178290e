// Splits rules for the engine, so that it doesn't go through every way to meet conditions that only
// have to hold somehow. With s and t as partial relations, `p(A) :- e(A, B), e(C, B), f(C, _).` is
// run as `s(C) :- f(C, _).`, `t(B) :- e(C, B), s(C).` and `p(A) :- e(A, B), t(B).`
//
// A partial relation never has more facts than one of its conditions does. Like an index, it's
// neither printed nor counted.
import ./definitions/meaning {
  Assignment, Derivation, Inference, Row, concludes, follows, holds, instance, is_given, is_shown,
  is_valid, value_of,
}
import ./proofs/derivations { given_follows, rule_applies }
import ./syntax { Atom, Fact, Program, Relation, Rule, Term }

part proofs/engine/splitting

// `branch` has some of a rule's conditions. `trunk` is the rule with the branch's head for those.
data Split { trunk: Rule, branch: Rule }

// Returns each rule's trunk in its place, and then all the branches.
pub fn split_rules(program: Program) -> List<Rule> {
  require program.rules.all(rule => rule.is_whole())
  claim terminates
  claim have_same_consequences(program.facts, program.rules, result)
  claim result.size >= program.rules.size
  claim every at, rule in program.rules { result[at].head == rule.head }

  var rules = copy program.rules
  for at, whole in program.rules {
    invariant is_split_from(rules, program)

    // Each split takes at least one variable out of the trunk.
    for _ in whole.names {
      anchor = rules[at].body.first_where(atom => is_anchor(atom, rules[at])) else break
      split = split_at(anchor, rules[at], Relation { name: "", role: :partial(rules.size) })
      proof split_keeps_consequences(program.facts, rules, at, split)
      rules[at] = split.trunk
      rules.push(split.branch)
    }
  }

  rules
}

// A branch is made of an anchor and the conditions within it. It has to leave some of the rule's
// conditions behind, and have a variable that neither they nor the head use.
fn is_anchor(anchor: Atom, rule: Rule) -> Bool {
  anchor.terms.any(term => term is :variable(_) and not is_used_outside(term, anchor, rule))
    and not rule.body.all(atom => is_within(atom, anchor))
}

fn is_within(atom: Atom, anchor: Atom) -> Bool {
  atom.terms.all(term => term is :constant(_) or anchor.terms.has(term))
}

fn is_used_outside(term: Term, anchor: Atom, rule: Rule) -> Bool {
  rule.head.terms.has(term)
    or rule.body.any(atom => atom.terms.has(term) and not is_within(atom, anchor))
}

fn split_at(anchor: Atom, rule: Rule, relation: Relation) -> Split {
  claim result.is_of(rule), result.branch.head.relation == relation

  terms = anchor.terms.filter(term => term is :variable(_) and is_used_outside(term, anchor, rule))
  head = Atom { relation, terms }
  Split {
    trunk: Rule { ..rule, body: rule.body.filter(atom => not is_within(atom, anchor)) + [head] },
    branch: Rule { ..rule, head, body: rule.body.filter(atom => is_within(atom, anchor)) },
  }
}
