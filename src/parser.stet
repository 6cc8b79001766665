// Reads tokens as bars. This stops at the first mistake, and fails with a Problem.
import big { Nat }
import system
import ./fraction { Fraction }
import ./notation { is_read_from, is_written_in, none_is_lost, scales_at }
import ./piece { Bar, Mark, Meter, Note, ends_with_tie, no_rest_is_tied, notes_of }
import ./rational
import ./rules
import ./source { Problem, Token }

type Parser {
  tokens: [Token],
  position: Size = 0,
  tuplets: List<Tuplet> = [],  // Those that are still open, from the outermost.
  tie: Token? = none,          // A tie that's waiting for its second note.
}

// Its `scale` includes those of the tuplets around it.
type Tuplet { token: Token, scale: Fraction }

// Says whether `tuplets` has just those that the tokens so far have left open.
spec fn Parser.tracks_tuplets(self) -> Bool {
  around = scales_at(@tokens, @position)
  @position <= @tokens.size
    and @tuplets.size == around.size
    and every at, tuplet in @tuplets { tuplet.scale.value() == rational.product(around[..=at]) }
}

spec fn Parser.signs_read(self) -> [Token] { notation.repeat_signs_before(@tokens, @position) }

pub fn parse(tokens: [Token]) -> List<Bar> {
  claim if succeeds {
    every bar in result { is_read_from(bar, tokens) }
  }

  // Every tie has a note on each side, even across a bar line.
  claim if succeeds {
    no_rest_is_tied(notes_of(result)) and not ends_with_tie(notes_of(result))
  }

  // No note or rest is lost, unless it follows "time" on the same line.
  claim if succeeds { none_is_lost(notes_of(result), tokens, 0, tokens.size) }

  // Each "%" is one bar, in order, which plays the bar before it again. No other bar is a repeat.
  claim if succeeds {
    piece.repeat_signs_of(result) == notation.repeat_signs_before(tokens, tokens.size)
      and piece.repeats_are_exact(result)
  }

  claim if succeeds { rules.are_numbered(result) }

  // These come first, since the mistakes that one leads to make no sense if you can't see it.
  for token in tokens {
    if stray_character(token) is some(problem) { fail problem }
  }

  var parser = Parser { tokens }, bars = List<Bar>()
  if not parser.eat("time") {
    fail parser.expected("a time signature, such as \"time 2/4 = 1/4 + 1/4\"")
  }

  var meter = Frozen.of(parser.meter())
  while parser.peek() is not none {
    invariant parser.tokens == tokens and parser.tracks_tuplets()
    invariant meter.length.value() == notation.length_of(meter.name)
    invariant (parser.tie is not none) == ends_with_tie(notes_of(bars))
    invariant none_is_lost(notes_of(bars), tokens, 0, parser.position)
    invariant piece.repeat_signs_of(bars) == parser.signs_read() and piece.repeats_are_exact(bars)
    invariant rules.are_numbered(bars)

    // Bar lines with nothing between them count as one.
    if parser.eat("|") { continue }

    if parser.eat("time") {
      meter = Frozen.of(parser.meter())
    } else if parser.peek() is some(sign) and parser.eat("%") {
      previous = parser.bar_to_repeat(sign, bars)
      bars.push(Bar {
        number: previous.number + 1,
        meter,
        notes: previous.notes,
        repeat_sign: sign,
      })
    } else {
      mark = parser.mark()
      bars.push(next_bar(bars, meter, mark, Frozen.of(parser.notes())))
    }
  }

  if parser.tie is some(tie) {
    fail Problem { at: tie, message: "this tie has no note after it" }
  }

  if bars.is_empty() { fail parser.expected("a bar of notes") }
  bars
}

// Finds a character that isn't printable ASCII. It may be invisible or look like another, so it's
// named by its code.
fn stray_character(token: Token) -> Problem? {
  offset = try token.text.bytes.find_where(byte => byte is not '!'..='~')
  (char, _) = token.text.decode_char(offset) else panic("a character starts after ASCII")
  Problem {
    at: Token { text: "{char}", line: token.line, column: token.column + offset },
    message: "only a comment may have this character (U+{Int(char).hex(4).upper_ascii()})",
  }
}

// As in print, a pickup that opens the piece comes before bar 1, and a split bar counts once.
fn next_bar(
  earlier: [Bar],
  take meter: Frozen<Meter>,
  mark: Mark?,
  take notes: Frozen<List<Note>>,
) -> Bar {
  claim rules.has_right_number(result, earlier.last())
  claim result == Bar { number: result.number, meter, mark, notes }

  var bar = Bar { number: if mark == :pickup { 0 } else { 1 }, meter, mark, notes }
  if earlier.last() is some(previous) {
    bar.number = if bar.completes(previous) { previous.number } else { previous.number + 1 }
  }

  bar
}

fn Parser.mark(edit self) -> Mark? {
  if @eat("pickup") { :pickup } else if @eat("partial") { :partial } else { none }
}

// Returns the bar that a "%" stands for, once that sign has been read at the start of its own bar.
// A tie on its last note is repeated too, so that one stays waiting.
fn Parser.bar_to_repeat(self, sign: Token, earlier: [Bar]) -> read Bar {
  if not @is_at_end_of_bar() { fail not_alone(sign) }
  previous = earlier.last() else fail Problem { at: sign, message: "there's no bar to repeat" }
  first = previous.notes[0]
  if first.is_rest and @tie is not none { fail tied_rest(first.token) }
  previous
}

fn not_alone(sign: Token) -> Problem {
  Problem { at: sign, message: "a repeat sign has to be alone in its bar" }
}

fn tied_rest(rest: Token) -> Problem { Problem { at: rest, message: "a rest can't be tied" } }

// Reads what follows the word "time", as in "7/8 = 2/8 + 2/8 + 3/8". It all has to be on that line,
// or one that's unfinished would take the next line's first note as a beat.
fn Parser.meter(edit self) -> Meter {
  proved require @tracks_tuplets()
  proved require @position > 0 and @tokens[@position - 1].text == "time"
  claim if succeeds { @tracks_tuplets() }
  claim if succeeds { @signs_read() == old @signs_read() }
  claim if succeeds { result.length.value() == notation.length_of(result.name) }

  // It takes nothing from a later line.
  claim if succeeds {
    every at in old @position..@position { @tokens[at].line == @tokens[old @position - 1].line }
  }

  (token, length) = @length("the length of a bar, such as 3/4")
  wanted = "\"=\" and the bar's beats, such as \"= 1/4 + 1/4\""
  @stay_on_line(wanted)
  if not @eat("=") { fail @expected(wanted) }

  var beats = List<Fraction>()
  while beats.is_empty() or (not @is_at_new_line() and @eat("+")) {
    beats.push(@length("the length of a beat, such as 1/4").1)
  }

  Meter.of(token.text, length, beats) else {
    total = fraction.sum(beats)
    fail Problem { at: token, message: "the beats add up to {total}, but the bar is {token.text}" }
  }
}

// Reads up to the next bar line, or to the end of the piece.
fn Parser.notes(edit self) -> List<Note> {
  proved require @tracks_tuplets()
  claim if succeeds { @tracks_tuplets() }
  claim if succeeds { @signs_read() == old @signs_read() }
  claim if succeeds {
    every note in result { is_written_in(note, @tokens) }
  }

  claim if succeeds { none_is_lost(result, @tokens, old @position, @position) }
  claim if succeeds { result.size > 0 and no_rest_is_tied(result) }
  claim if succeeds and old @tie is not none { not result[0].is_rest }
  claim if succeeds { (@tie is not none) == ends_with_tie(result) }

  // No tuplet reaches into the next bar.
  claim if succeeds { scales_at(@tokens, @position).size == 0 }

  var notes = List<Note>()
  while notes.is_empty() or not @is_at_end_of_bar() {
    invariant if notes.is_empty() {
      @tie == old @tie
    } else {
      (@tie is not none) == ends_with_tie(notes)
    }

    notes.push(@note())
  }

  if @tuplets.last() is some(tuplet) {
    fail Problem { at: tuplet.token, message: "this tuplet isn't closed by the end of its bar" }
  }

  notes
}

// Reads a note or a rest, with its tie and the tuplets that begin and end there.
fn Parser.note(edit self) -> Note {
  proved require @tracks_tuplets()
  claim if succeeds { @tracks_tuplets() }
  claim if succeeds { @signs_read() == old @signs_read() }
  claim if succeeds { is_written_in(result, @tokens) }
  claim if succeeds { none_is_lost([result], @tokens, old @position, @position) }
  claim if succeeds { (@tie is not none) == result.is_tied }
  claim if succeeds and result.is_rest { old @tie is none and not result.is_tied }

  opens = @open_tuplets()
  spec at = @position
  wanted = "a note such as 1/8, or a rest such as r1/8"
  token = @peek() else fail @expected(wanted)
  if token.text is "time" | "pickup" | "partial" {
    fail Problem { at: token, message: "\"{token.text}\" can only come at the start of a bar" }
  }

  written = parse_length(token.text.trim_prefix("r")) else fail @expected_note(wanted)
  @position += 1
  is_rest = token.text.starts_with("r")
  scale = @scale()
  depth = @tuplets.size

  // A tie may come before or after the end of a tuplet.
  was_tied = @tie is not none
  var closes = @close_tuplets()
  @tie = if @peek() is some(tie) and @eat("~") { tie } else { none }
  closes += @close_tuplets()
  is_tied = @tie is not none
  if is_rest and (was_tied or is_tied) { fail tied_rest(token) }

  note = Note { token, is_rest, is_tied, written, scale, depth, opens, closes }
  prove notation.is_written_at(note, @tokens, at)
  note
}

// Reads each "3:2(" that comes next, and returns their ratios.
fn Parser.open_tuplets(edit self) -> List<Text> {
  proved require @tracks_tuplets()
  claim if succeeds { @tracks_tuplets() }
  claim if succeeds { @signs_read() == old @signs_read() }
  claim if succeeds {
    every at in old @position..@position { not @tokens[at].text.has('/') }
  }

  var ratios = List<Text>()
  while @peek() is some(token) and token.text.has(':') {
    invariant @tracks_tuplets()

    scale = parse_ratio(token.text) else fail @expected("a tuplet's ratio, such as 3:2")
    @position += 1
    if not @eat("(") { fail @expected("\"(\" and the tuplet's notes") }
    @tuplets.push(Tuplet { token, scale: @scale().times(scale) })
    ratios.push(token.text)
  }

  ratios
}

// Reads each ")" that comes next, and returns how many there were.
fn Parser.close_tuplets(edit self) -> Size {
  proved require @tracks_tuplets()
  claim if succeeds { @tracks_tuplets() }
  claim if succeeds { @signs_read() == old @signs_read() }
  claim if succeeds { @is_at("~") == notation.is_tie_next(@tokens, old @position) }
  claim if succeeds {
    every at in old @position..@position { @tokens[at].text == ")" }
  }

  var count: Size = 0
  while @peek() is some(token) and @eat(")") {
    invariant notation.is_tie_next(@tokens, @position)
      == notation.is_tie_next(@tokens, old @position)

    _ = @tuplets.pop() else fail Problem { at: token, message: "there's no tuplet to close" }
    count += 1
  }

  count
}

fn Parser.scale(self) -> Fraction { @tuplets.last()?.scale else Fraction(1, 1) }

// Reads the length of a bar or a beat, without leaving the line.
fn Parser.length(edit self, wanted: Str) -> (Token, Fraction) {
  proved require @tracks_tuplets()
  claim if succeeds { @tracks_tuplets() }
  claim if succeeds { @signs_read() == old @signs_read() }
  claim if succeeds { result.1.value() == notation.length_of(result.0.text) }

  @stay_on_line(wanted)
  token = @peek() else fail @expected(wanted)
  length = parse_length(token.text) else fail @expected(wanted)
  @position += 1
  (token, length)
}

// Reads a fraction and its dots, as in "1/4..".
fn parse_length(text: Str) -> Fraction? {
  claim if result is not none { text.has('/') }
  claim if result is some(length) { length.value() == notation.length_of(text) }

  dots_start = text.find_or_end('.')
  dots = text[dots_start..]
  if dots.bytes.any(byte => byte != '.') { return none }

  (numerator, denominator) = text[..dots_start].cut('/')
  plain = Fraction {
    numerator: try parse_positive(numerator),
    denominator: try parse_positive(try denominator),
  }

  plain.dotted(dots.size)
}

// Three notes in the time of two, or "3:2", makes each 2/3 as long.
fn parse_ratio(text: Str) -> Fraction? {
  claim if result is some(scale) { scale.value() == notation.scale_of(text) }
  claim if result is not none { not text.has('/') }

  (notes, time) = text.cut(':')
  Fraction { numerator: try parse_positive(try time), denominator: try parse_positive(notes) }
}

fn parse_positive(digits: Str) -> Nat? {
  number = try Nat.parse_decimal(digits, system.no_limit)
  if number.is_zero() { none } else { number }
}

fn Parser.peek(self) -> Token? { @tokens.get(@position) }

fn Parser.previous(self) -> Token? { @tokens.get(@position - 1) }

fn Parser.is_at_new_line(self) -> Bool {
  @previous() is some(previous) and @peek() is some(next) and next.line != previous.line
}

fn Parser.is_at(self, text: Str) -> Bool { @peek() is some(token) and token.text == text }

fn Parser.is_at_end_of_bar(self) -> Bool { @peek() is none or @is_at("|") }

fn Parser.eat(edit self, text: Str) -> Bool {
  if not @is_at(text) { return false }
  @position += 1
  true
}

fn Parser.expected(self, wanted: Str) -> Problem {
  if @peek() is some(token) {
    return Problem { at: token, message: "expected {wanted}, but found \"{token.text}\"" }
  }

  Problem { at: @end_of_previous(), message: "expected {wanted}, but the piece ends here" }
}

// A "%" that stands where a note should, or after a tie that does, shares its bar with something.
fn Parser.expected_note(self, wanted: Str) -> Problem {
  next = @tokens.get(if @is_at("~") { @position + 1 } else { @position })
  if next is some(sign) and sign.text == "%" { not_alone(sign) } else { @expected(wanted) }
}

// Fails if the next token is on a later line. If there's none, it's the piece that ends here.
fn Parser.stay_on_line(self, wanted: Str) {
  if @is_at_new_line() {
    fail Problem { at: @end_of_previous(), message: "expected {wanted}, but the line ends here" }
  }
}

fn Parser.end_of_previous(self) -> Token {
  match @previous() {
    some(last) => Token { text: "", line: last.line, column: last.column + last.text.size }
    none => Token { text: "", line: 1, column: 1 }
  }
}
