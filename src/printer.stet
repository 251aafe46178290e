// Writes facts, rules and questions in the form that the parser reads.
import ./naming { Naming }
import ./proofs/quoting {
  Reading, Suffix, escape_at, escape_stands_for, plain_run_is_itself, prefixed, quotes_read_back,
  reads_back_as, spellings_join, stands_for, unquoted,
}
import ./syntax { Atom, Question, Rule, is_bare_constant, translation_mark }

pub fn fact_line(relation: Str, values: [Text]) -> Text {
  "{with_arguments(relation, values.map(value => constant_text(value)))}.\n"
}

pub fn rule_line(rule: Rule, naming: Naming) -> Text {
  proved require naming.knows(rule.head.relation)
  proved require every atom in rule.body { naming.knows(atom.relation) }

  head = atom_text(rule.head, rule.names, naming)
  if rule.body.is_empty() { return "{head}.\n" }
  "{head} :- {rule.body.map(atom => atom_text(atom, rule.names, naming)).join(", ")}.\n"
}

pub fn question_line(question: Question, naming: Naming) -> Text {
  proved require naming.knows(question.atom.relation)

  "?- {atom_text(question.atom, question.names, naming)}.\n"
}

// The line is a comment. No constant can end it early, since line breaks are escaped.
pub fn translation_heading(question: Question, naming: Naming) -> Text {
  proved require naming.knows(question.atom.relation)

  "{translation_mark} {atom_text(question.atom, question.names, naming)}\n"
}

fn atom_text(atom: Atom, names: [Text], naming: Naming) -> Text {
  proved require naming.knows(atom.relation)

  arguments = atom.terms.map(term => match term {
    :constant(text) => constant_text(text)
    :variable(number) => copy names[number]
  })

  with_arguments(naming.name_of(atom.relation), arguments)
}

fn with_arguments(relation: Str, arguments: [Text]) -> Text {
  if arguments.is_empty() { relation } else { "{relation}({arguments.join(", ")})" }
}

// A note's title may come from anywhere, so whatever a terminal would act on is escaped.
fn constant_text(text: Str) -> Text {
  claim reads_back_as(result, text)

  if is_bare_constant(text) { return text }

  var quoted = "\""
  spec var done: List<u8> = []
  for char in text.chars {
    invariant quoted.size >= 1,
      quoted[0] == '"',
      stands_for(quoted.bytes[1..], done),
      done + _rest == text

    spec before = quoted.bytes[1..]
    add_char(char, edit quoted)
    proof spellings_join(before, done, quoted.bytes[1 + before.size..], utf8_of(Int(char)))
    spec done += utf8_of(Int(char))
  }

  proof quotes_read_back(quoted.bytes[1..], text)
  quoted + "\""
}

fn add_char(char: Char, edit quoted: Text) {
  claim (old quoted).bytes.is_prefix_of(quoted.bytes)
  claim stands_for(quoted.bytes[old quoted.size..], utf8_of(Int(char)))

  spec start = quoted.size
  if char.is_unsafe_to_print() {
    quoted.add(unicode_escapes(char))
    proof escape_stands_for(quoted.bytes[start..], utf8_of(Int(char)))
  } else if char is '"' | '\\' {
    quoted.push('\\')
    quoted.push_char(char)
  } else {
    quoted.push_char(char)
    prove every suffix: Suffix {
      unquoted(utf8_of(Int(char)) + suffix.bytes)
        == prefixed(utf8_of(Int(char)), unquoted(suffix.bytes))
    } by {
      plain_run_is_itself(utf8_of(Int(char)), suffix.bytes)
    }
  }
}

// As in JSON, a character above U+FFFF is written as a surrogate pair.
fn unicode_escapes(char: Char) -> Text {
  claim escape_at(result) == Reading { text: utf8_of(Int(char)), rest: [] }

  code = Int(char)
  if code <= 0xffff { return "\\u{code.hex(4)}" }
  offset = code - 0x10000
  "\\u{(0xd800 + offset / 1024).hex(4)}\\u{(0xdc00 + offset % 1024).hex(4)}"
}
