// Splits the text of a piece into tokens, and points at them in messages.
import printf

// Lines and columns count from 1, and a column counts the file's own bytes. The text has U+FFFD in
// place of what isn't UTF-8, so it may be longer than it is in the file.
pub data Token { text: Text, line: Int, column: Int }

// A mistake in a piece, and the token that's to blame.
pub data Problem { at: Token, message: Text }

// What to write in place of a token.
pub data Replacement { at: Token, text: Text }

pub type Source { lines: List<List<u8>> }

const byte_order_mark = "\u{feff}"

// These end a line, as LF does. CR LF comes first so that it counts as one.
const other_line_breaks: List<Text> = ["\r\n", "\r", "\u{b}", "\u{85}", "\u{2028}", "\u{2029}"]

// This ends a comment but counts as a space, since editors give it no line number of its own.
const page_break: u8 = '\u{c}'

const spaces = ascii_set(" \t\u{c}")
const punctuation = ascii_set("|()~=+%")
const word_ends = ascii_set(" \t\u{c}|()~=+%#")

// How many bytes of a long line are shown on each side of a problem.
const context_bytes = 60

const max_char_bytes = 4

// The lines aren't decoded, since a comment needn't be UTF-8.
pub fn Source.new(bytes: [u8]) -> Source {
  var text = copy (bytes.strip_prefix(byte_order_mark) else bytes)
  for line_break in other_line_breaks { text = text.replace(line_break, "\n") }
  Source { lines: text.split('\n').map(line => copy line) }
}

// A token is a punctuation mark or a word. A comment runs from # to a line break or a page break.
pub fn Source.tokens(self) -> List<Token> {
  var tokens = List<Token>()
  for index, line in @lines {
    var start = line.skip(0, spaces)
    while start < line.size {
      rest = line[start..]
      if rest[0] == '#' {
        start = line.skip(start + rest.find_or_end(page_break), spaces)
        continue
      }

      size = if punctuation.has(rest[0]) { 1 } else { rest.find_in(word_ends) else rest.size }
      tokens.push(Token { text: rest[..size].utf8_lossy(), line: index + 1, column: start + 1 })
      start = line.skip(start + size, spaces)
    }
  }

  tokens
}

// Returns the bytes that this source was made from, with some tokens replaced. Those have to be
// printable ASCII, and in order.
//
// A line and a column don't give an offset in the bytes, since `new` drops the line breaks. But it
// keeps each printable ASCII character and adds none, so this pairs those off.
pub fn Source.replace_tokens(self, bytes: [u8], replacements: [Replacement]) -> List<u8> {
  var output = List<u8>(), offset = 0, copied = 0, done = 0
  for index, line in @lines {
    for at, byte in line {
      if byte is not '!'..='~' { continue }

      offset += bytes[offset..].find(byte) else panic("the source was made from these bytes")
      if replacements.get(done) is some(next)
          and next.at.line == index + 1
          and next.at.column == at + 1 {
        output.extend(bytes[copied..offset])
        output.extend(next.text)
        copied = offset + next.at.text.size
        done += 1
      }

      offset += 1
    }
  }

  if done < replacements.size { panic("the tokens are this source's, and in order") }
  output.extend(bytes[copied..])
  output
}

// Returns three lines: the place and the message, the line of the piece, and a mark under the
// token.
pub fn Source.describe(self, name: Str, problem: Problem) -> Text {
  // The first line is word for word, unless it has something that a terminal would act on. The name
  // stays as it is, whatever the message has.
  spec rest = ":{problem.at.line}:{problem.at.column}: {problem.message}"
  claim if has_no_control_code(name) {
    result.bytes.starts_with(name)
      and if is_safe_to_print(rest) { result.bytes.starts_with(name + rest + "\n") }
  }

  at = problem.at
  line = @lines[at.line - 1]
  start = at.column - 1

  // One line may have many problems, so this decodes only what's shown, and a character more.
  reach = context_bytes + max_char_bytes
  left = line[..start].last_items(reach).utf8_lossy()
  right = line[start..].first_items(at.text.size + reach).utf8_lossy()
  before = left.last_bytes(context_bytes)
  after = right[at.text.size..].first_bytes(context_bytes)
  lead = if before.size < left.size { "...{before}" } else { "{before}" }
  trail = if at.text.size + after.size < right.size { "{after}..." } else { "{after}" }
  mark = " ".repeat(lead.char_count()) + "^".repeat(max(at.text.char_count(), 1))

  heading = printable_name(name) + printable(":{at.line}:{at.column}: {problem.message}")
  "{heading}\n  {printable(lead + at.text + trail)}\n  {mark}"
}

// A tab doesn't count as one.
spec fn has_no_control_code(text: Str) -> Bool {
  every char in text.chars {
    char == '\t' or 0x20 <= Int(char) < 0x7f or Int(char) >= 0xa0
  }
}

spec fn is_safe_to_print(text: Str) -> Bool {
  not text.has('\t') and every char in text.chars { not char.is_unsafe_to_print() }
}

// An editor opens the file by this name, so only what a terminal would act on is replaced.
fn printable_name(name: Str) -> Text {
  claim if has_no_control_code(name) { result == name }

  var shown = ""
  for char in name.chars {
    invariant if has_no_control_code(name) { shown + _rest == name }

    is_control = char is '\u{0}'..='\u{1f}' | '\u{7f}'..='\u{9f}' and char != '\t'
    shown.push_char(if is_control { '\u{fffd}' } else { char })
  }

  shown
}

fn printable(text: Str) -> Text {
  claim if is_safe_to_print(text) { result == text }

  printf.replace_control_chars(text.replace("\t", " "))
}
