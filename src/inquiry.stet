// What the rewrite and the search for needs both work from.
import ./chains { chain_links }
import ./definitions/arrangement { has_rules, link_of }
import ./definitions/omission { Asking }
import ./syntax { Atom, Program, Relation }

// A question about a program, with what's worked out once about the program's relations.
pub type Inquiry {
  pub readonly program: read Program,
  pub readonly question: read Atom,
  // Whether each rule is arranged for the pattern that it's used with.
  pub readonly arranges: Bool,
  // The relations that have rules, and those that have facts.
  pub readonly derived: Set<Text>,
  pub readonly stored: Set<Text>,
  // Each chain's link, if the rules are to be arranged.
  pub readonly links: Map<Text, Relation>,
}
  claim every rule in @program.rules { rule.is_plain() }
  claim every name: Text { @derived.has(name) == has_rules(@program, name) }
  claim every name: Text {
    @stored.has(name) == @program.facts.any(fact => fact.name == name)
  }
  claim if @arranges {
    every name: Text { @links.get(name) == link_of(@program, name) }
  }

pub fn Inquiry.new(program: Program, question: Atom, arranges: Bool) -> Inquiry {
  proved require every rule in program.rules { rule.is_plain() }
  claim result.program == program, result.question == question, result.arranges == arranges

  derived = Set.of(program.rules.map(rule => copy rule.head.relation.name))
  stored = Set.of(program.facts.map(fact => copy fact.name))
  links = if arranges { chain_links(program, stored) } else { Map<Text, Relation>() }
  Inquiry { program, question, arranges, derived, stored, links }
}

// The question and the flag, as the definitions take them.
pub spec fn Inquiry.asking(self) -> Asking { Asking { question: @question, arranges: @arranges } }
