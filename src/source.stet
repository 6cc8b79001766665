// Splits the text of a piece into tokens, and points at them in messages.
import printf

// Lines and columns count from 1, and a column counts the file's own bytes. The text has U+FFFD in
// place of what isn't UTF-8, so it may be longer than it is in the file.
pub data Token { text: Text, line: Int, column: Int }

// A mistake in a piece, and the token that's to blame.
pub data Problem { at: Token, message: Text }

// What to write in place of a token.
pub data Replacement { at: Token, text: Text }

// A file's own bytes, and where its lines are in them. They aren't decoded, since a comment needn't
// be UTF-8.
pub type Source { bytes: [u8], lines: List<Line> }

// The offsets at which a line starts and ends, without its line break or a byte order mark.
type Line { start: Size, end: Size }

const byte_order_mark = "\u{feff}"

// This ends a comment but counts as a space, since editors give it no line number of its own.
const page_break: u8 = '\u{c}'

const spaces = ascii_set(" \t\u{c}")
const punctuation = ascii_set("|()~=+%")
const word_ends = ascii_set(" \t\u{c}|()~=+%#")

// How many bytes of a long line are shown on each side of a problem.
const context_bytes = 60

const max_char_bytes = 4

pub fn Source.new(bytes: [u8]) -> Source {
  var start = if bytes.starts_with(byte_order_mark) { byte_order_mark.size } else { 0 }
  var lines = List<Line>()
  while next_line_break(bytes, start) is some((end, size)) {
    lines.push(Line { start, end })
    start = end + size
  }

  lines.push(Line { start, end: bytes.size })
  Source { bytes, lines }
}

// Returns the offset and the size of the first line break from `start` on.
fn next_line_break(bytes: [u8], start: Size) -> (Size, Size)? {
  for at in start..bytes.size {
    match bytes[at] {
      '\r' if bytes[at..].starts_with("\r\n") => return (at, 2)
      '\n' | '\r' | '\u{b}' => return (at, 1)
      0xc2 if bytes[at..] is [_, 0x85, ..] => return (at, 2)               // U+0085
      0xe2 if bytes[at..] is [_, 0x80, 0xa8 | 0xa9, ..] => return (at, 3)  // U+2028 and U+2029
      else => {}
    }
  }

  none
}

// Lines count from 1.
fn Source.line(self, number: Int) -> [u8] {
  Line { start, end } = @lines[number - 1]
  @bytes[start..end]
}

// A token is a punctuation mark or a word. A comment runs from # to a line break or a page break.
pub fn Source.tokens(self) -> List<Token> {
  var tokens = List<Token>()
  for number in 1..=@lines.size {
    line = @line(number)
    var start = line.skip(0, spaces)
    while start < line.size {
      rest = line[start..]
      if rest[0] == '#' {
        start = line.skip(start + rest.find_or_end(page_break), spaces)
        continue
      }

      size = if punctuation.has(rest[0]) { 1 } else { rest.find_in(word_ends) else rest.size }
      tokens.push(Token { text: rest[..size].utf8_lossy(), line: number, column: start + 1 })
      start = line.skip(start + size, spaces)
    }
  }

  tokens
}

// Returns the file with some of its tokens replaced. Those have to be in order, and in UTF-8, so
// that each is as long as its text.
pub fn Source.replace_tokens(self, replacements: [Replacement]) -> List<u8> {
  var output = List<u8>(), copied = 0
  for replacement in replacements {
    token = replacement.at
    offset = @lines[token.line - 1].start + token.column - 1
    output.extend(@bytes[copied..offset])
    output.extend(replacement.text)
    copied = offset + token.text.size
  }

  output.extend(@bytes[copied..])
  output
}

// Returns three lines: the place and the message, the line of the piece, and a mark under the
// token.
pub fn Source.describe(self, name: Str, problem: Problem) -> Text {
  // The first line is word for word, unless it has something that a terminal would act on. The name
  // stays as it is, whatever the message has.
  spec rest = ":{problem.at.line}:{problem.at.column}: {problem.message}"
  claim if has_no_control_code(name) {
    result.bytes.starts_with(name)
      and if is_safe_to_print(rest) { result.bytes.starts_with(name + rest + "\n") }
  }

  at = problem.at
  line = @line(at.line)
  start = at.column - 1

  // One line may have many problems, so this decodes only what's shown, and a character more.
  reach = context_bytes + max_char_bytes
  left = line[..start].last_items(reach).utf8_lossy()
  right = line[start..].first_items(at.text.size + reach).utf8_lossy()
  before = left.last_bytes(context_bytes)
  after = right[at.text.size..].first_bytes(context_bytes)
  lead = if before.size < left.size { "...{before}" } else { "{before}" }
  trail = if at.text.size + after.size < right.size { "{after}..." } else { "{after}" }
  mark = " ".repeat(lead.char_count()) + "^".repeat(max(at.text.char_count(), 1))

  heading = printable_name(name) + printable(":{at.line}:{at.column}: {problem.message}")
  "{heading}\n  {printable(lead + at.text + trail)}\n  {mark}"
}

// A tab doesn't count as one.
spec fn has_no_control_code(text: Str) -> Bool {
  every char in text.chars {
    char == '\t' or 0x20 <= Int(char) < 0x7f or Int(char) >= 0xa0
  }
}

spec fn is_safe_to_print(text: Str) -> Bool {
  not text.has('\t') and every char in text.chars { not char.is_unsafe_to_print() }
}

// An editor opens the file by this name, so only what a terminal would act on is replaced.
fn printable_name(name: Str) -> Text {
  claim if has_no_control_code(name) { result == name }

  var shown = ""
  for char in name.chars {
    invariant if has_no_control_code(name) { shown + _rest == name }

    is_control = char is '\u{0}'..='\u{1f}' | '\u{7f}'..='\u{9f}' and char != '\t'
    shown.push_char(if is_control { '\u{fffd}' } else { char })
  }

  shown
}

fn printable(text: Str) -> Text {
  claim if is_safe_to_print(text) { result == text }

  printf.replace_control_chars(text.replace("\t", " "))
}
