// What facts and rules mean, for claims. None of this runs, and it knows nothing of the rewrite.
import ../syntax { Atom, Fact, Relation, Rule, Term }

// A value for every variable. Those past the end of the list have the empty text.
pub spec data Assignment { values: List<List<u8>> }

// The values of any fact.
pub spec data Row { values: List<List<u8>> }

// One use of a rule, with values for its variables.
pub spec data Inference { rule: Rule, assignment: Assignment }

pub spec data Derivation { steps: List<Inference> }

pub spec fn value_of(term: Term, assignment: Assignment) -> [u8] {
  match term {
    :constant(text) => text
    :variable(number) => assignment.values.get(number) else ""
  }
}

pub spec fn instance(terms: [Term], assignment: Assignment) -> [[u8]] {
  terms.map(term => value_of(term, assignment))
}

pub spec fn is_given(facts: [Fact], relation: Relation, row: [[u8]]) -> Bool {
  relation.role is :plain
    and any fact in facts { fact.name == relation.name and fact.values == row }
}

pub spec fn concludes(step: Inference, relation: Relation, row: [[u8]]) -> Bool {
  step.rule.head.relation == relation and instance(step.rule.head.terms, step.assignment) == row
}

pub spec fn is_shown(facts: [Fact], steps: [Inference], relation: Relation, row: [[u8]]) -> Bool {
  is_given(facts, relation, row) or any step in steps { concludes(step, relation, row) }
}

pub spec fn are_shown(
  facts: [Fact],
  steps: [Inference],
  atoms: [Atom],
  assignment: Assignment,
) -> Bool {
  every atom in atoms {
    is_shown(facts, steps, atom.relation, instance(atom.terms, assignment))
  }
}

// Each step uses one of the rules, whose conditions are given or were concluded by earlier steps.
// So nothing follows from itself, even in a circle.
pub spec fn is_valid(facts: [Fact], rules: [Rule], steps: [Inference]) -> Bool {
  last = steps.last() else return true
  earlier = steps[..steps.size - 1]
  is_valid(facts, rules, earlier)
    and rules.has(last.rule)
    and are_shown(facts, earlier, last.rule.body, last.assignment)
}

pub spec fn follows(facts: [Fact], rules: [Rule], relation: Relation, row: [[u8]]) -> Bool {
  any derivation: Derivation {
    is_valid(facts, rules, derivation.steps) and is_shown(facts, derivation.steps, relation, row)
  }
}

pub spec fn holds(facts: [Fact], rules: [Rule], atom: Atom, assignment: Assignment) -> Bool {
  follows(facts, rules, atom.relation, instance(atom.terms, assignment))
}

pub spec fn is_instance_of(row: [[u8]], terms: [Term]) -> Bool {
  any assignment: Assignment { instance(terms, assignment) == row }
}

// The rows are all the facts that follow and that match the question, each once.
pub spec fn are_answers(rows: [[[u8]]], facts: [Fact], rules: [Rule], question: Atom) -> Bool {
  rows.all_distinct(row => row) and every row: Row {
    rows.has(row.values)
      == (follows(facts, rules, question.relation, row.values)
        and is_instance_of(row.values, question.terms))
  }
}

pub spec data Rows { items: List<List<List<u8>>> }

// That many different facts of the relation follow, apart from those that were given.
pub spec fn is_derived_count(count: Int, facts: [Fact], rules: [Rule], relation: Relation) -> Bool {
  any rows: Rows {
    rows.items.size == count and rows.items.all_distinct(row => row) and every row: Row {
      rows.items.has(row.values)
        == (follows(facts, rules, relation, row.values)
          and not is_given(facts, relation, row.values))
    }
  }
}
