// Reads facts, rules and questions from text.
import scan
import ./proofs/quoting { constant_at, escape_at, plain_run_is_itself, prefixed, unquoted }
import ./syntax {
  Atom, Fact, Program, Question, Relation, Rule, Term, is_bare_constant, translation_mark,
  word_bytes,
}

// All that has been read so far, which may come from several files.
pub type Document {
  pub readonly program: Program = Program {},
  pub readonly questions: List<Question> = [],
  arities: Map<Text, Size> = Map(),
}
  // The rewrite and the engine require these.
  claim every rule in @program.rules { rule.is_plain() and rule.is_safe() }
  claim every question in @questions { question.atom.relation.role is :plain }

pub fn Document.new() -> Document { Document {} }

// Adds the statements of one file.
pub fn Document.add(edit self, bytes: [u8]) {
  claim terminates

  text = decode(bytes)
  var input = scanner(text)
  while input.skip_to_token() is not none {
    if input.eat("?-") {
      question = @read_question(edit input)
      @questions.push(question)
    } else {
      @read_fact_or_rule(edit input)
    }

    if not input.eat_token(".") { fail input.error("expected a period") }
  }
}

// Reads a question that stands alone, so its `?-` and its period are optional.
pub fn Document.parse_question(edit self, bytes: [u8]) -> Question {
  claim terminates
  claim if succeeds { result.atom.relation.role is :plain }

  text = decode(bytes)
  var input = scanner(text)
  _ = input.eat_token("?-")
  question = @read_question(edit input)
  _ = input.eat_token(".")
  input.expect_end()
  question
}

// Returns the relations that are mentioned but have no facts or rules, which may be misspelled.
pub fn Document.undefined_relations(self) -> List<Text> {
  var defined = Set<Text>()
  for fact in @program.facts { defined.add(fact.name) }
  for rule in @program.rules { defined.add(rule.head.relation.name) }
  @arities.keys().filter(name => not defined.has(name))
}

// Returns whether a file begins as a translation does. An editor may have added a byte-order mark.
pub fn is_translation(bytes: [u8]) -> Bool {
  (bytes.strip_prefix("\u{feff}") else bytes).starts_with(translation_mark)
}

spec fn are_named(terms: [Term], name_count: Int) -> Bool {
  every term in terms {
    if term is :variable(number) { number < name_count }
  }
}

// Returns the text that the bytes spell, or fails at the first one that isn't UTF-8.
fn decode(bytes: [u8]) -> Text {
  if bytes.utf8() is some(text) { return normalized(text) }

  var valid_size = 0
  while bytes.decode_char(valid_size) is some((_, size)) { valid_size += size }
  valid = normalized(bytes[..valid_size].utf8_lossy())
  fail scanner(valid).error_at(valid.size, "the text isn't UTF-8")
}

// The scanner knows no byte-order mark, and ends a comment or counts a line only at an LF.
fn normalized(text: Str) -> Text {
  text.trim_prefix("\u{feff}").replace("\r\n", "\n").replace("\r", "\n")
}

fn scanner(text: Str) -> scan.Scanner { scan.new(text, scan.Comments { line: "%" }) }

fn Document.read_question(edit self, edit input: scan.Scanner) -> Question {
  claim input.remaining() <= old input.remaining()
  claim if succeeds { result.atom.relation.role is :plain }

  var names = List<Text>()
  atom = @read_atom(edit input, edit names)
  if input.skip_to_token() == ',' {
    fail input.error("a question has one condition, so write a rule that joins these")
  }

  Question { atom, names }
}

fn Document.read_fact_or_rule(edit self, edit input: scan.Scanner) {
  claim input.remaining() <= old input.remaining()

  start = input.offset()
  var names = List<Text>(), body = List<Atom>()
  head = @read_atom(edit input, edit names)
  if input.eat_token(":-") {
    loop {
      decreases input.remaining()
      invariant every atom in body {
        atom.relation.role is :plain and are_named(atom.terms, names.size)
      }

      body.push(@read_atom(edit input, edit names))
      if not input.eat_token(",") { break }
    }
  }

  // Such a variable would stand for any value at all, so the rule would have endless conclusions.
  for term in head.terms {
    if term is :variable(number) and not body.any(atom => atom.terms.has(term)) {
      fail input.error_at(start, "no condition gives the variable {names[number]} a value")
    }
  }

  if body.is_empty() {
    values = head.terms.filter_map(term => if term is :constant(text) { copy text } else { none })
    @program.facts.push(Fact { name: head.relation.name, values })
  } else {
    @program.rules.push(Rule { head, body, names })
  }
}

fn Document.read_atom(edit self, edit input: scan.Scanner, edit names: List<Text>) -> Atom {
  claim input.remaining() <= old input.remaining(), names.size >= old names.size
  claim if succeeds {
    result.relation.role is :plain and are_named(result.terms, names.size)
  }

  _ = input.skip_to_token()
  start = input.offset()
  name = input.eat_while(word_bytes)
  if name == "not" or input.rest.starts_with("\\+") {
    fail input.error_at(start, "negation isn't supported")
  }

  if name.get(0) is not some('a'..='z') {
    fail input.error_at(start, "expected a relation, whose name begins with a small letter")
  }

  var terms = List<Term>()
  if input.eat_token("(") {
    loop {
      decreases input.remaining()
      invariant input.remaining() <= old input.remaining(), names.size >= old names.size
      invariant are_named(terms, names.size)

      _ = input.skip_to_token()
      terms.push(read_term(edit input, edit names))
      if input.eat_token(")") { break }
      if not input.eat_token(",") {
        fail input.error("expected a comma or a closing parenthesis")
      }
    }
  }

  arity = @arities.get_or_insert(name, terms.size)
  if arity != terms.size {
    earlier = arity.with_noun("argument", "arguments")
    fail input.error_at(start, "{name} had {earlier} earlier, but has {terms.size} here")
  }

  Atom { relation: Relation { name }, terms }
}

// Adds the term's name to `names` if it's a new variable.
fn read_term(edit input: scan.Scanner, edit names: List<Text>) -> Term {
  claim input.remaining() <= old input.remaining(), names.size >= old names.size
  claim if succeeds { are_named([result], names.size) }
  claim if constant_at((old input).rest) is some(reading) {
    succeeds and result is :constant(text) and text == reading.text and input.rest == reading.rest
  }

  if input.peek_byte() == '"' { return :constant(read_quoted(edit input)) }

  word = input.eat_while(word_bytes)
  if word.is_empty() { fail input.error("expected a constant or a variable") }
  if is_bare_constant(word) { return :constant(word) }
  if word != "_" and names.find_where(name => name == word) is some(number) {
    return :variable(number)
  }

  names.push(word)
  :variable(names.size - 1)
}

fn read_quoted(edit input: scan.Scanner) -> Text {
  claim input.remaining() <= old input.remaining()
  spec source = (old input).rest.bytes
  claim if source.get(0) == '"' and unquoted(source[1..]) is some(reading) {
    succeeds and result == reading.text and input.rest == reading.rest
  }

  start = input.offset()
  _ = input.eat("\"")
  var text = ""
  loop {
    invariant if source.get(0) == '"' and unquoted(source[1..]) is some(reading) {
      prefixed(text, unquoted(input.rest)) == reading
    }

    spec before = input.rest
    run = input.eat_until_one_of(ascii_set("\"\\\n\r"))
    prove before == run + input.rest
    proof plain_run_is_itself(run, input.rest)
    text.add(run)
    if input.eat("\"") { return text }
    if input.peek_byte() != '\\' { fail input.error_at(start, "this quote is never closed") }
    text.push_char(read_escape(edit input))
  }
}

fn read_escape(edit input: scan.Scanner) -> Char {
  claim if escape_at((old input).rest) is some(escape) {
    succeeds and utf8_of(Int(result)) == escape.text and input.rest == escape.rest
  }

  if input.eat(`\"`) { return '"' }
  if input.eat(`\\`) { return '\\' }
  (char, size) = scan.unicode_escape(input.rest)
    else fail input.error(`expected \", \\ or \u and four hex digits`)
  _ = input.eat(input.rest[..size])
  char
}
