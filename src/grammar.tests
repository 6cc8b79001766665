// Compares the parser with the grammar in README.md, on pieces that are right or nearly right. The
// parser's claims are about what it accepts, so they'd all hold if it refused everything or put a
// note in the wrong bar.
import ./parser
import ./report
import ./source { Source }

table Word | written: Str | quarters: Int = 0 {
  quarter  | "1/4"        | 1
  half     | "1/2"        | 2
  rest     | "r1/4"
  tie      | "~"
  line     | "|"
  ratio    | "3:2"
  open     | "("
  close    | ")"
  pickup   | "pickup"
  partial  | "partial"
  time     | "time"
  equals   | "="
  plus     | "+"
  repeat   | "%"
  newline  | "\n"
}

const word_width = 8  // This has room for any word and a space.

data Refused {}

// A reader by recursive descent. It describes each bar by its meter, its mark and the positions of
// its notes.
type Grammar {
  words: List<Word>,
  at: Int = 0,
  last_note: Word? = none,
  is_tied: Bool = false,
  is_in_meter: Bool = false,
}

fn Grammar.next(self) -> Word? { @words.get(@at) }

fn Grammar.accept(edit self, word: Word) -> Bool {
  if @next() != word { return false }
  @at += 1
  @skip_newlines()
  true
}

// A line break counts as a space, except within a time signature.
fn Grammar.skip_newlines(edit self) {
  while not @is_in_meter and @next() == :newline { @at += 1 }
}

fn Grammar.need(edit self, word: Word) {
  if not @accept(word) { fail Refused {} }
}

fn Grammar.length(edit self) -> Word {
  if @accept(:quarter) { return :quarter }
  @need(:half)
  :half
}

fn Grammar.meter(edit self) -> Text {
  @is_in_meter = true
  @need(:time)
  length = @length()
  @need(:equals)
  var beats: List<Word> = [@length()]
  while @accept(:plus) { beats.push(@length()) }
  if beats.sum(beat => beat.quarters) != length.quarters { fail Refused {} }
  @is_in_meter = false
  @skip_newlines()
  "{length.written} = {beats.map(beat => Text(beat.written)).join(" + ")}"
}

// Reads one or more notes, rests and tuplets.
fn Grammar.items(edit self, edit places: List<Int>) {
  loop {
    if @accept(:ratio) {
      @need(:open)
      @items(edit places)
      @need(:close)
    } else {
      places.push(@at)
      @last_note = if not @is_tied and @accept(:rest) { Word.rest } else { @length() }
      @is_tied = false
    }

    if not @is_tied and @last_note != :rest { @is_tied = @accept(:tie) }
    if @next() is none | some(:line) | some(:close) { return }
  }
}

fn Grammar.piece(edit self) -> List<Text> {
  @skip_newlines()
  var meter = @meter(), bars = List<Text>(), places = List<Int>()
  while @next() is some(word) {
    if word == :time {
      meter = @meter()
    } else if @accept(:repeat) {
      if bars.is_empty() or @next() is not none | some(:line) { fail Refused {} }
      if @is_tied and @words[places[0]] == :rest { fail Refused {} }
      bars.push("{meter}  {places}")
    } else if not @accept(:line) {
      mark = if @accept(:pickup) or @accept(:partial) { word.written } else { "" }
      places.clear()
      @items(edit places)
      bars.push("{meter} {mark} {places}")
    }
  }

  if bars.is_empty() or @is_tied { fail Refused {} }
  bars
}

// Returns no bars if the piece is refused.
fn bars_by_grammar(words: [Word]) -> List<Text> {
  var grammar = Grammar { words: copy words }
  grammar.piece() catch _ { [] }
}

fn compare(words: [Word]) {
  // Each word is indented by its position, so that's what a token's column gives.
  var text = "", width = 0
  for at, word in words {
    indent = at * word_width - width
    text.add(" ".repeat(indent) + word.written)
    width = if word == :newline { 0 } else { width + indent + word.written.size }
  }

  source = Source(text)
  bars = parser.parse(source.tokens()) catch _ { [] }
  described = bars.map(bar => {
    beats = bar.meter.beats.map(beat => "{beat}").join(" + ")
    places = bar.notes.map(note => note.token.column / word_width)
    "{bar.meter.name} = {beats} {bar.mark?.name else ""} {places}"
  })

  expect described == bars_by_grammar(words)

  // Whatever the mistake is, it can be shown.
  for problem in report.check(source).problems {
    expect source.describe("piece", problem).lines().size == 3
  }
}

fn words_of(text: Str) -> List<Word> {
  text.split(' ').filter(part => not part.is_empty()).map(typed => {
    Word.all.first_where(word => word.written == typed) else panic("that isn't a word")
  })
}

const sample = "time 1/2 = 1/4 + 1/4 pickup 1/4 ~ | 3:2 ( 1/4 3:2 ( r1/4 1/2 ~ ) ) 1/4 | | "
  + "time 1/4 = 1/4 partial 3:2 ( 1/4 ) ~ | 1/4 r1/4"

type Slip = remove | insert(Word) | replace(Word)

fn with_slip(take words: List<Word>, at: Int, slip: Slip) -> List<Word> {
  if slip is :remove | :replace(_) and at < words.size { words.remove(at) }
  if slip is :insert(word) | :replace(word) { words.insert(at, word) }
  words
}

// Here a signature that loses a word at the end of its line has a note to take in its place.
const sample_in_lines = "time 1/2 = 1/4 + 1/4 \n 1/4 1/4 | \n time 1/2 = 1/2 \n \n 1/2 \n ~ | "
  + "partial \n 3:2 \n ( 1/4 \n ) | time 1/4 = 1/4 \n 1/4 | 1/4"

const sample_with_repeats = "time 1/2 = 1/2 pickup 1/4 ~ | % | | % \n | 1/4 3:2 ( r1/4 1/2 ) | "
  + "time 1/4 = 1/4 % | r1/4 1/4 | \n % | 1/4 | %"

test "every single slip in a piece is judged as the grammar says" {
  (piece, bar_count) = each((sample, 4), (sample_in_lines, 5), (sample_with_repeats, 9))
  words = words_of(piece)
  expect parser.parse(Source(piece).tokens()).size == bar_count
  for at in 0..=words.size {
    compare(words[..at])
    compare(with_slip(words, at, :remove))
    for word in Word.all {
      compare(with_slip(words, at, :insert(word)))
      compare(with_slip(words, at, :replace(word)))
    }
  }
}

// This is enough for a break after every word of the sample.
type Places = List<u8> where it.size <= 64

test "a piece is judged as the grammar says, wherever its lines end" (places: Places) {
  var words = words_of(sample)
  for place in places {
    at = Int(place) % (words.size + 1)
    broken = with_slip(words, at, :insert(:newline))
    compare(broken)

    // A break that's allowed is kept, so that the piece comes to have many lines.
    if not bars_by_grammar(broken).is_empty() { words = broken }
  }
}

test "several slips are judged as the grammar says" (slips: List<(u8, Slip)>) {
  var words = words_of(each(sample, sample_with_repeats))
  for (place, slip) in slips {
    words = with_slip(words, Int(place) % (words.size + 1), slip)
    compare(words)
  }
}

test "every three words are judged as the grammar says, inside a tuplet or not" {
  (before, after) = each(("", ""), ("3:2 ( 1/4", "1/4"))
  head = words_of("time 1/2 = 1/2 {before}")
  for a in Word.all {
    for b in Word.all {
      for c in Word.all { compare(head + [a, b, c] + words_of(after)) }
    }
  }
}
