// Facts, rules and questions, as plain values.

// A variable is a number that's local to its rule or question. Each `_` has a number of its own.
pub type Term = constant(Text) | variable(Size)

// For each of a relation's arguments, whether it's known.
pub type Pattern = List<Bool>

// The user's own relations are plain. The rewrite adds the next two, and the engine the last.
pub type Role =
  | plain
  | specialized(Pattern)  // the facts that match some demand
  | demand(Pattern)       // the known arguments that facts are wanted for
  | partial(Size)         // some of a rule's conditions, which are worked out on their own

pub data Relation { name: Text, role: Role = :plain }

pub data Atom { relation: Relation, terms: List<Term> }

// The head holds wherever all the conditions in the body do. `names` has each variable's name.
pub data Rule { head: Atom, body: List<Atom>, names: List<Text> }

// A fact is always about a plain relation.
pub data Fact { name: Text, values: List<Text> }

pub data Question { atom: Atom, names: List<Text> }

pub data Program { facts: List<Fact> = [], rules: List<Rule> = [] }

// Returns whether the rule is about the user's own relations, as every rule that's parsed is.
pub fn Rule.is_plain(self) -> Bool {
  @head.relation.role is :plain and @body.all(atom => atom.relation.role is :plain)
}

// Returns whether the rule has no partial relation, as only those that the engine has split do.
pub fn Rule.is_whole(self) -> Bool {
  @head.relation.role is not :partial(_)
    and @body.all(atom => atom.relation.role is not :partial(_))
}

fn Term.is_among(self, names: [Text]) -> Bool {
  if self is :variable(number) { number < names.size } else { true }
}

// Returns whether each variable has a name, and each in the head gets its value from a condition.
pub fn Rule.is_safe(self) -> Bool {
  @body.all(atom => atom.terms.all(term => term.is_among(@names)))
    and @head.terms.all(term => term is :constant(_) or @body.any(atom => atom.terms.has(term)))
}

// A translation's first line begins with this, and nothing else marks one.
pub const translation_mark = "% Translated for one question only:"

pub const word_bytes = ascii_set_where(c => c is 'a'..='z' | 'A'..='Z' | '0'..='9' | '_')

// Returns whether the constant can be written without quotes.
pub fn is_bare_constant(text: Str) -> Bool {
  text.get(0) is some('a'..='z' | '0'..='9') and text.bytes.all(byte => word_bytes.has(byte))
}
