// Takes a test's text through the program's stages, without the command around them.
import ./engine
import ./parser { Document }
import ./report
import ./rewrite { rewrite }
import ./syntax { Program, Question }

pub fn document_of(text: Str) -> Document {
  var document = Document.new()
  document.add(text)
  document
}

pub data Input { program: Program, question: Question }

// The text has to have a question.
pub fn parse(text: Str) -> Input {
  document = document_of(text)
  Input { program: document.program, question: document.questions[0] }
}

pub fn Input.rewritten(self, arranges: Bool = false) -> Input {
  new = rewrite(@program, @question, arranges)
  Input { program: Program { ..@program, rules: new.rules }, question: new.question }
}

pub data Solution { answers: List<List<Text>>, derived_count: Int }

// Runs the rules as they stand.
pub fn Input.solve(self) -> Solution {
  constants = engine.Constants.new(@program, @question)
  outcome = engine.run(@program, @question, constants)
  Solution {
    answers: List.filled_by(outcome.answers.size, at => outcome.answers.values(at, constants)),
    derived_count: outcome.derived.values().sum(),
  }
}

pub fn Input.translation(self, arranges: Bool = false) -> Text {
  output_of(add => report.write_translation(@program, @question, arranges, add))
}

pub fn Input.comparison(self, arranges: Bool = false) -> Text {
  output_of(
    add => report.write_comparison(@program, @question, arranges, skips_original: false, add)
  )
}

fn output_of(write: fn(fn([u8]))) -> Text {
  var output = List<u8>()
  write(piece => output.extend(piece))
  output.into_text() else panic("the output isn't UTF-8")
}
