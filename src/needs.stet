// Finds the rules that the question rules out. A condition may ask the same relation for other
// constants than the question does, so such a rule is only left out where nothing may need it.
// If there are too many needs to follow, every rule stays.
import ./arranging { arrange }
import ./definitions/arrangement { is_arranged }
import ./definitions/omission {
  Asking, Needs, arises, arises_from, fits, gives_rise, has_too_many_needs, is_condition_need,
  is_left_out, is_question_need, is_ruled_out, value_from,
}
import ./inquiry { Inquiry }
import ./proofs/rewrite/ruling_out {
  arrangement_is_unique, first_arises, next_arises, none_is_missed, not_too_many,
  too_many_are_found,
}
import ./rewrite { Goal, specialize }
import ./syntax { Atom, Program, Rule, Term }

// The facts of a goal that have these constants. An argument that has none may be anything.
pub data Need { goal: Goal, values: List<Text?> } where values.size == goal.known.size

const max_needs = 100_000  // This limit comes from the owner.

// `needs` is none if no rule is to be left out.
pub type Omissions { asked: Need, needs: Set<Need>? }
  claim if @needs is some(needs) { needs.size <= max_needs }

pub fn Omissions.new(inquiry: Inquiry) -> Omissions {
  spec program = inquiry.program
  spec asking = inquiry.asking()
  claim terminates
  claim never panics
  claim result.are_right(program, asking)

  question = inquiry.question
  asked = Need { goal: Goal.of(question), values: question.terms.map(term => constant_in(term)) }
  if not inquiry.program.rules.any(rule => asked.rules_out(rule.head)) {
    return Omissions { asked, needs: none }
  }

  proof first_arises(asked, program, asking)
  var needs = Set.of([asked]), done = 0
  while done < needs.size {
    decreases max_needs - done
    invariant 0 <= done <= needs.size, needs.has(asked)
    invariant needs.size <= max_needs  // Whatever the rules are, the search stays small.
    invariant every need in needs { arises(need, program, asking) }
    invariant every need in needs.keys()[..done] {
      every next: Need {
        if gives_rise(need, next, program, inquiry.arranges) { needs.has(next) }
      }
    }

    found = next_needs(needs.key_at(done), inquiry)
    prove every next in found { arises(next, program, asking) } by {
      next_arises(needs.key_at(done), next, program, asking)
    }

    needs.extend(found)
    if needs.size > max_needs {
      proof too_many_are_found(Needs { items: needs.keys() }, program, asking)
      return Omissions { asked, needs: none }
    }

    done += 1
  }

  prove every need: Need {
    every earlier: Needs {
      if arises_from(need, earlier.items, program, asking) { needs.has(need) }
    }
  } by {
    none_is_missed(needs.keys(), need, earlier.items, program, asking)
  }

  proof not_too_many(needs.keys(), program, asking)
  Omissions { asked, needs }
}

pub spec fn Omissions.are_right(self, program: Program, asking: Asking) -> Bool {
  is_question_need(@asked, asking.question)
    and if @needs is some(needs) {
      not has_too_many_needs(program, asking)
        and every need: Need { needs.has(need) == arises(need, program, asking) }
    } else {
      has_too_many_needs(program, asking)
        or every rule in program.rules { not is_ruled_out(rule.head, asking.question) }
    }
}

// Returns whether the rule with that head is left out of the goal's version.
pub fn Omissions.has(self, head: Atom, goal: Goal) -> Bool {
  claim every program: Program {
    every asking: Asking {
      if @are_right(program, asking) and (any rule in program.rules { rule.head == head }) {
        result == is_left_out(head, goal, program, asking)
      }
    }
  }

  needs = @needs else return false
  @asked.rules_out(head) and not needs.any(need => need.goal == goal and need.fits(head))
}

// Returns what the conditions need, in each rule that fits the need.
fn next_needs(need: Need, inquiry: Inquiry) -> List<Need> {
  spec program = inquiry.program
  spec arranges = inquiry.arranges
  claim terminates
  claim never panics
  claim every next: Need {
    result.has(next) == gives_rise(need, next, program, arranges)
  }

  goal = need.goal
  var found = List<Need>()
  for at, rule in inquiry.program.rules {
    invariant every next in found { gives_rise(need, next, program, arranges) }
    invariant every written in program.rules[..at] {
      every form: Rule {
        if fits(form.head, need)
            and (if arranges {
              is_arranged(form, written, goal.known, program)
            } else {
              form == written
            }) {
          has_needs_of(found, form, need, program)
        }
      }
    }

    if not need.fits(rule.head) { continue }
    source = arrange(rule, goal.known, inquiry) else rule
    prove every form: Rule {
      if arranges and is_arranged(form, rule, goal.known, program) { form == source }
    } by {
      arrangement_is_unique(form, source, rule, goal.known, program)
    }

    found.extend(condition_needs(source, need, inquiry))
  }

  found
}

spec fn has_needs_of(found: [Need], rule: Rule, need: Need, program: Program) -> Bool {
  every at in 0..rule.body.size {
    every next: Need {
      if is_condition_need(next, rule, at, need, program) { found.has(next) }
    }
  }
}

fn condition_needs(rule: Rule, need: Need, inquiry: Inquiry) -> List<Need> {
  spec program = inquiry.program
  proved require rule.is_plain(), rule.head.terms.size == need.values.size
  claim terminates
  claim never panics
  claim has_needs_of(result, rule, need, program)
  claim every next in result {
    any at in 0..rule.body.size { is_condition_need(next, rule, at, need, program) }
  }

  var found = List<Need>()
  guarded = specialize(rule, need.goal.known, inquiry.derived)
  for at, atom in guarded.body[1..] {
    invariant every done in 0..at {
      every next: Need {
        if is_condition_need(next, rule, done, need, program) { found.has(next) }
      }
    }

    :specialized(known) = atom.relation.role else continue
    values = atom.terms.map(term => need.value_for(term, rule.head))
    next = Need { goal: Goal { name: atom.relation.name, known }, values }
    prove is_condition_need(next, rule, at, need, program)
    found.push(next)
  }

  found
}

fn Need.fits(self, head: Atom) -> Bool { @is_about(head) and not @differs_from(head) }

fn Need.rules_out(self, head: Atom) -> Bool { @is_about(head) and @differs_from(head) }

fn Need.is_about(self, head: Atom) -> Bool {
  head.relation.name == @goal.name and head.terms.size == @values.size
}

fn Need.differs_from(self, head: Atom) -> Bool {
  proved require @is_about(head)
  claim result == not fits(head, self)

  for at, term in head.terms {
    if term is :constant(text) and @values[at] is some(value) and text != value { return true }
  }

  false
}

// Returns the constant that a condition's term has to be, where the rule's head meets the need.
fn Need.value_for(self, term: Term, head: Atom) -> Text? {
  proved require head.terms.size == @values.size
  claim result == value_from(term, head.terms, @values)

  if term is :constant(text) { return text }
  for at, other in head.terms {
    if other == term and @values[at] is some(value) { return value }
  }

  none
}

fn constant_in(term: Term) -> Text? {
  if term is :constant(text) { text } else { none }
}
