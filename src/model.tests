// Small random programs, and a slow, obvious way to run them that shares no code with the real one.
import random

// An argument is one of `constants` or one of `variables`.
pub data Literal { relation: Text, arguments: List<Text> }
pub data Clause { head: Literal, body: List<Literal> }
pub data Sample { facts: List<Literal>, clauses: List<Clause>, question: Literal }

const constants: List<Text> = ["a", "b", "c"]
const variables: List<Text> = ["X", "Y", "Z"]

// Rules define all but the first two. The last has the name that a helper would like to have.
const relations: List<(Text, Int)> = [
  ("e", 2),
  ("m", 1),
  ("p", 2),
  ("q", 2),
  ("r", 1),
  ("t", 3),
  ("z", 0),
  ("p_bf", 2),
]

pub fn Sample.new(seed: u64) -> Sample {
  var rng = random.new(seed), facts = List<Literal>(), clauses = List<Clause>()
  for _ in 0..rng.below(8) { facts.push(literal(edit rng, relations[..2], [])) }
  for _ in 0..rng.below(6) { facts.push(literal(edit rng, relations, [])) }
  for _ in 0..rng.below(12) {
    body = List.filled_by(1 + rng.below(3), _ => literal(edit rng, relations, variables))
    supplied = variables.filter(name => body.any(each => each.arguments.has(name)))
    clauses.push(Clause { head: literal(edit rng, relations[2..], supplied), body })
  }

  asked = if rng.chance(0.5) { variables } else { ["X", "a", "b"].map(name => copy name) }
  Sample { facts, clauses, question: literal(edit rng, relations, asked) }
}

fn literal(edit rng: random.Rng, choices: [(Text, Int)], likely: [Text]) -> Literal {
  (relation, arity) = choices[rng.below(choices.size)]
  arguments = List.filled_by(arity, _ => {
    pool = if likely.is_empty() or rng.chance(0.15) { constants[..] } else { likely }
    copy pool[rng.below(pool.size)]
  })

  Literal { relation, arguments }
}

pub fn Literal.source(self) -> Text {
  if @arguments.is_empty() { @relation } else { "{@relation}({@arguments.join(", ")})" }
}

// Reads a rule that the program printed for a sample. Its X1, X2 and X3 become X, Y and Z.
pub fn Clause.from_source(line: Str) -> Clause {
  text = line.replace("X1", "X").replace("X2", "Y").replace("X3", "Z").trim_suffix(".")
  var literals = List<Literal>()
  for word in text.replace("(", " ").split_in(ascii_set(" ,):-")) {
    if variables.has(word) or constants.has(word) {
      literals[literals.size - 1].arguments.push(word)
    } else if not word.is_empty() {
      literals.push(Literal { relation: word, arguments: [] })
    }
  }

  Clause { head: literals[0], body: literals[1..] }
}

pub fn Sample.source(self) -> Text {
  var text = @facts.map(fact => "{fact.source()}.\n").join("")
  for clause in @clauses {
    text.add("{clause.head.source()} :- {clause.body.map(each => each.source()).join(", ")}.\n")
  }

  text + "?- {@question.source()}.\n"
}

// Returns the literal with the values that a number from 0 to 26 gives to X, Y and Z.
fn Literal.instance(self, assignment: Int) -> Literal {
  arguments = @arguments.map(argument => match variables.find(argument) {
    some(at) => copy constants[assignment / 3.pow(at) % 3]
    none => copy argument
  })

  Literal { relation: @relation, arguments }
}

// Tries every rule with every assignment, again and again, until nothing new follows.
pub fn Sample.consequences(self) -> Set<Literal> {
  var known = Set.of(@facts)
  loop {
    size_before = known.size
    for clause in @clauses {
      for assignment in 0..27 {
        if clause.body.all(each => known.has(each.instance(assignment))) {
          known.add(clause.head.instance(assignment))
        }
      }
    }

    if known.size == size_before { return known }
  }
}

pub fn Sample.derived_count(self) -> Int { @consequences().size - Set.of(@facts).size }

// Returns the arguments of each answer, sorted.
pub fn Sample.answers(self) -> List<List<Text>> {
  known = @consequences()
  instances = Set.of(List.filled_by(27, assignment => @question.instance(assignment)))
  instances.keys().filter(each => known.has(each)).map(each => copy each.arguments).sorted()
}
