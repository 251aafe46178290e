// What a constant's spelling means. The parser claims to read it this way, and the printer to write
// what reads back. None of this runs.
import ../syntax { word_bytes }

// A constant's text, and what comes after its spelling.
pub spec data Reading { text: List<u8>, rest: List<u8> }

pub spec data Suffix { bytes: List<u8> }

pub spec fn prefixed(text: [u8], reading: Reading?) -> Reading? {
  later = try reading
  Reading { text: text + later.text, rest: later.rest }
}

// The number in the `\uXXXX` that the source begins with.
spec fn code_unit(source: [u8]) -> Int? {
  if source.size < 6 or source[0] != '\\' or source[1] != 'u' { return none }
  (a, b) = (digit_of(source[2]), digit_of(source[3]))
  (c, d) = (digit_of(source[4]), digit_of(source[5]))
  if a > 15 or b > 15 or c > 15 or d > 15 { none } else { a * 4096 + b * 256 + c * 16 + d }
}

// Reads the escape that the source begins with.
pub spec fn escape_at(source: [u8]) -> Reading? {
  claim if result is some(escape) { escape.rest.size < source.size }

  if source.size >= 2 and source[0] == '\\' and source[1] is '"' | '\\' {
    return Reading { text: [source[1]], rest: source[2..] }
  }

  high = try code_unit(source)
  if high < 0xd800 or high > 0xdfff { return Reading { text: utf8_of(high), rest: source[6..] } }
  low = try code_unit(source[6..])
  if high > 0xdbff or low < 0xdc00 or low > 0xdfff { return none }
  Reading { text: utf8_of(0x10000 + (high - 0xd800) * 1024 + low - 0xdc00), rest: source[12..] }
}

// Reads from after an opening quote, to the closing one.
pub spec fn unquoted(source: [u8]) -> Reading? {
  decreases source.size

  match try source.first() {
    '"' => Reading { text: [], rest: source[1..] }
    '\n' | '\r' => none
    '\\' => {
      escape = try escape_at(source)
      prefixed(escape.text, unquoted(escape.rest))
    }
    else => prefixed([source[0]], unquoted(source[1..]))
  }
}

// Reads the constant that the source begins with, in quotes or as a word.
pub spec fn constant_at(source: [u8]) -> Reading? {
  first = try source.first()
  if first == '"' { return unquoted(source[1..]) }
  if first is not 'a'..='z' | '0'..='9' { return none }
  end = source.find_where(byte => not word_bytes.has(byte)) else source.size
  Reading { text: source[..end], rest: source[end..] }
}

// As an argument, the spelling is read as just that constant, and no further.
pub spec fn reads_back_as(spelling: [u8], text: [u8]) -> Bool {
  every suffix: Suffix {
    if suffix.bytes.first() is some(',' | ')') {
      constant_at(spelling + suffix.bytes) == Reading { text, rest: suffix.bytes }
    }
  }
}

// Between quotes, the spelling stands for the text, whatever comes after it.
pub spec fn stands_for(spelling: [u8], text: [u8]) -> Bool {
  every suffix: Suffix {
    unquoted(spelling + suffix.bytes) == prefixed(text, unquoted(suffix.bytes))
  }
}

pub proof fn spellings_join(first: [u8], first_text: [u8], second: [u8], second_text: [u8]) {
  require stands_for(first, first_text), stands_for(second, second_text)
  claim stands_for(first + second, first_text + second_text)
}

pub proof fn plain_run_is_itself(run: [u8], rest: [u8]) {
  require every byte in run { byte is not '"' | '\\' | '\n' | '\r' }
  decreases run.size
  claim unquoted(run + rest) == prefixed(run, unquoted(rest))

  if run.size > 0 { plain_run_is_itself(run[1..], rest) }
}

pub proof fn escape_stands_for(spelling: [u8], text: [u8]) {
  require escape_at(spelling) == Reading { text, rest: [] }
  claim stands_for(spelling, text)
}

pub proof fn quotes_read_back(spelling: [u8], text: [u8]) {
  require stands_for(spelling, text)
  claim reads_back_as("\"" + spelling + "\"", text)

  prove every suffix: Suffix {
    constant_at("\"" + spelling + "\"" + suffix.bytes) == Reading { text, rest: suffix.bytes }
  } by {
    closing = Suffix { bytes: "\"" + suffix.bytes }
    prove unquoted(closing.bytes) == Reading { text: [], rest: suffix.bytes }
  }
}
