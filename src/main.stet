// The command: reads the files, chooses the question and prints the report.
import cli
import io
import scan
import system
import ./parser { Document, is_translation }
import ./report
import ./syntax { Question }

// Rewrites rules about linked notes for one question, runs both sets and compares them.
data Options {
  files: Files,         // facts, rules and perhaps a question; - is standard input
  ask: Text?,           // the question, in place of any in the files
  arrange: Bool,        // arrange each rule for the arguments that are known
  translate: Bool,      // print the facts and the rewritten rules as a program, and run nothing
  skip_original: Bool,  // run only the rewritten rules
}

type Files = List<cli.FileOrDash> where it.size > 0

Options is cli.Cli { files as "FILE", ask as "-a --ask QUESTION" }

type Failure = mistake(Text) | read_failed(Text) | write_failed(Text)

fn read_files(files: [cli.FileOrDash], has_ask: Bool) -> Document {
  var document = Document.new()
  for file in files {
    bytes = io.reader_or_stdin(file.path()).read_all() catch e { fail Failure.read_failed("{e}") }
    if has_ask and is_translation(bytes) { fail asked_translation(file) }
    document.add(bytes) catch e { fail mistake_in(file.text(), e) }
  }

  document
}

// A translation derives only what its own question needs, so another would miss answers.
fn asked_translation(file: cli.FileOrDash) -> Failure {
  input = if file.path() is none { "standard input (-)" } else { file.text() }
  :mistake("{input} is a translation for one question only, so ask your own rules instead")
}

fn mistake_in(source: Str, error: scan.ParseError) -> Failure {
  :mistake("{source}:{error.line}:{error.column}: {error.message}")
}

fn choose_question(edit document: Document, ask: Text?) -> Question {
  if ask is some(text) {
    // In an argument, each byte that isn't UTF-8 has been given a character to stand for it.
    bytes = system.raw_name_bytes(text)
    return document.parse_question(bytes) catch e { fail mistake_in("--ask", e) }
  }

  match document.questions {
    [question] => question
    [] => fail Failure.mistake("there's no question, so write one after ?- or pass --ask")
    else => fail Failure.mistake("there's more than one question, so choose with --ask")
  }
}

fn run(options: Options) {
  var document = read_files(options.files, has_ask: options.ask is not none)
  question = choose_question(edit document, options.ask)
  for name in document.undefined_relations() {
    io.print_error("demand: warning: {name} has no facts or rules, so it never holds")
  }

  io.with_stdout(add => {
    if options.translate {
      report.write_translation(document.program, question, options.arrange, add)
    } else {
      report.write_comparison(
        document.program, question, options.arrange, options.skip_original, add,
      )
    }
  }) catch e {
    fail Failure.write_failed("the output is incomplete: {e.text()}")
  }
}

// Prints the message on standard error, with any control characters escaped, and returns the code.
fn report_error(exit_code: u8, message: Str) -> u8 {
  io.report(exit_code, "demand: {system.unquoted_line(message)}")
}

fn main() -> u8 {
  options = cli.read<Options>("demand") catch e { return cli.report(e) }
  run(options) catch failure {
    return match failure {
      :mistake(message) => report_error(1, message)
      :read_failed(message) => report_error(2, message)
      :write_failed(message) => report_error(3, message)
    }
  }

  0
}
