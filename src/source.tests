fn places(text: [u8]) -> Text {
  Source(text).tokens().map(token => "{token.line}:{token.column} {token.text}").join(", ")
}

fn blame(text: [u8], index: Int) -> Text {
  source = Source(text)
  source.describe("piece", Problem { at: source.tokens()[index], message: "wrong" })
}

test "punctuation needs no spaces around it" {
  expect places("3:2(1/8.~r1/4)|") == "1:1 3:2, 1:4 (, 1:5 1/8., 1:9 ~, 1:10 r1/4, 1:14 ), 1:15 |"
}

test "any two tokens are told apart, and only two words need a space between them" {
  words: List<Text> = ["time", "r1/8.", "3:2"]
  marks: List<Text> = ["|", "(", ")", "~", "=", "+", "%"]
  gap = each("", " ", "\t", "\u{c}", " \t ")
  for first in words + marks {
    for second in words + marks {
      if gap == "" and words.has(first) and words.has(second) { continue }
      expect places(first + gap + second) == "1:1 {first}, 1:{first.size + gap.size + 1} {second}"
    }
  }
}

test "a comment ends with its line, whatever ends that" {
  newline = each("\n", "\r\n", "\r", "\u{b}", "\u{85}", "\u{2028}", "\u{2029}")
  expect places("1/4# b | c{newline}\t1/8") == "1:1 1/4, 2:2 1/8"
}

test "a page break ends a comment, and adds nothing to the line numbers" {
  expect places("# a\u{c}1/4 # b\n\u{c}\n1/8") == "1:5 1/4, 3:1 1/8"
}

test "an ellipsis in Windows-1252 isn't taken for U+0085, and doesn't end a comment" {
  expect places(concat(["# rit", [0x85], " 1/4\n1/8"])) == "2:1 1/8"
}

test "a line break's bytes end a comment, even if they're two characters of Windows-1251" {
  expect places(concat(["1/2 | # ", [0xc2, 0x85], " 1/2"])) == "1:1 1/2, 1:5 |, 2:2 1/2"
}

// These are the characters that Unicode says have to end a line, worked out from their properties
// so as not to share the code's list: white space that moves the cursor, and isn't a tab.
fn starts_new_line(char: Char) -> Bool {
  char.is_space() and char.is_unsafe_to_print() and char != '\t'
}

test "a comment never hides what's on a later line, or lets out what's on its own" {
  for code in 0..=0x10ffff {
    char = Char.of(u32(code)) else continue
    is_hidden = Source("#{char}1/4").tokens().is_empty()
    expect (code, is_hidden) == (code, not starts_new_line(char))
  }
}

test "a byte order mark and a comment that isn't UTF-8 are skipped" {
  expect places(concat(["\u{feff}1/4 # Faur", [0xe9], "\n|"])) == "1:1 1/4, 2:1 |"
}

// Between them, these make text that's valid, cut off or in another encoding, and may end lines.
type Scrap = byte(u8) | whole(Char) | cut_off(Char)

fn Scrap.bytes(self) -> List<u8> {
  match self {
    :byte(byte) => [byte]
    :whole(char) => copy "{char}".bytes
    :cut_off(char) => copy "{char}".bytes[..char.utf8_size() - 1]
  }
}

// Returns the line and column of whatever follows these bytes, by counting them one at a time.
fn place_after(bytes: [u8]) -> (Int, Int) {
  breaks = ["\n", "\r", "\u{b}", "\u{85}", "\u{2028}", "\u{2029}"]
  var line = 1, column = 1
  for count in 1..=bytes.size {
    read = bytes[..count]
    ends_line = breaks.any(line_break => read.ends_with(line_break))
    if ends_line and not read.ends_with("\r\n") { line += 1 }
    column = if ends_line or read == "\u{feff}".bytes { 1 } else { column + 1 }
  }

  (line, column)
}

test "a token's place counts the file's own bytes, whatever the comments hold" (
  has_byte_order_mark: Bool,
  comments: List<List<Scrap>>,
) {
  var bytes = List<u8>(), notes = List<Token>()
  if has_byte_order_mark { bytes.extend("\u{feff}") }
  for comment in comments {
    bytes.append(concat(["#", comment.flat_map(scrap => scrap.bytes()), "\u{c}"]))
    (line, column) = place_after(bytes)
    notes.push(Token { text: "1/4", line, column })
    bytes.extend("1/4")
  }

  source = Source(bytes)
  tokens = source.tokens()
  for note in notes {
    expect tokens.has(note)

    shown = source.describe("piece", Problem { at: note, message: "wrong" }).lines()
    expect shown[0] == "piece:{note.line}:{note.column}: wrong" and shown[2].trim() == "^^^"
    expect shown[1].char_list()[shown[2].size - 3..shown[2].size] == "1/4".char_list()
  }
}

test "a problem is marked under its token, even after a tab" {
  expect blame("|\n\t1/4 1/8. |", 2) == "piece:2:6: wrong\n   1/4 1/8. |\n       ^^^^"
}

test "only the middle of a long line is shown" {
  lines = blame("1/4 ".repeat(100), 50).lines()
  expect lines[1] == "  ...{"1/4 ".repeat(30)}1/4..."
  expect lines[2] == "{" ".repeat(65)}^^^"
}

test "a long line is cut between characters, whether or not it's UTF-8" {
  letter = each(concat(["é"]), concat(["𝄞"]), concat([[0xe9]]), concat([[0xf0, 0x9d, 0x84]]))
  for padding in 0..4 {
    for count in 0..70 {
      comment =
        concat(["#", "x".repeat(padding), List.filled(count, letter).join([]), "x".repeat(padding)])
      left = comment.utf8_lossy() + "\u{c}"
      right = comment.utf8_lossy()
      lead = if left.size > 60 { "...{left.last_bytes(60)}" } else { left }
      trail = if right.size > 60 { "{right.first_bytes(60)}..." } else { right }
      expect blame(concat([comment, "\u{c}1/4", comment]), 0).lines()[1]
        == "  {lead}1/4{trail}".replace("\u{c}", "\u{fffd}")
    }
  }
}

test "a token that isn't UTF-8 is marked, even at the end of its line" {
  expect blame(concat([[0xe9], " a", [0xe9]]), 1)
    == "piece:1:3: wrong\n  \u{fffd} a\u{fffd}\n    ^^"
}

test "a piece can't send control codes to the terminal" {
  expect blame("\u{1b}[2J", 0) == "piece:1:1: wrong\n  \u{fffd}[2J\n  ^^^^"
}

test "a file's name keeps every character but a control code" {
  source = Source("x")
  problem = Problem { at: source.tokens()[0], message: "wrong" }
  for code in 0..=0x10ffff {
    char = Char.of(u32(code)) else continue
    is_control = (code < 0x20 and char != '\t') or 0x7f <= code < 0xa0
    expect source.describe("a{char}b", problem)
      == "a{if is_control { '\u{fffd}' } else { char }}b:1:1: wrong\n  x\n  ^"
  }
}

// Writes "1/4~ 1/16" in place of each token that's "5/16".
fn with_notes_split(bytes: [u8]) -> List<u8> {
  source = Source(bytes)
  notes = source.tokens().filter(token => token.text == "5/16")
  source.replace_tokens(notes.map(at => Replacement { at, text: "1/4~ 1/16" }))
}

test "a token is replaced, and the same word in a comment isn't" {
  expect with_notes_split("\u{feff}5/16~5/16 # 5/16\r\n\t15/16  (5/16")
    == "\u{feff}1/4~ 1/16~1/4~ 1/16 # 5/16\r\n\t15/16  (1/4~ 1/16".bytes
}

test "only the tokens change, whatever a comment has and whatever ends it" {
  // These make characters that are whole, cut off or invalid, and none that ends a comment.
  samples: List<u8> = [0, ' ', '/', '5', 0x80, 0xbf, 0xc3, 0xe2, 0xed, 0xef, 0xf0, 0xff]
  end = each("\n", "\r\n", "\r", "\r\r\n", "\u{b}", "\u{c}", "\u{85}", "\u{2028}", "\u{2029}")
  for a in samples {
    for b in samples {
      for c in samples {
        comment = concat(["#", [a, b, c], end])
        expect with_notes_split(concat([comment, "5/16", comment, " 5/16 #", [a, b, c]]))
          == concat([comment, "1/4~ 1/16", comment, " 1/4~ 1/16 #", [a, b, c]])
      }
    }
  }
}
