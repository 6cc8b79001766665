// Compares the checker with a slow and obvious model of the rules, on generated pieces. The model
// shares no code with the checker, and counts time in ticks of one fixed size.
import ./report
import ./source { Source }

// Every length that's generated below is a whole number of these.
const whole = 4096 * 27 * 125
const max_tuplet_depth = 3

table Value     | denominator: Int {
  sixteenth     | 16
  eighth        | 8
  thirty_second | 32
  quarter       | 4
}

table Ratio  | notes: Int | time: Int {
  triplet    | 3          | 2
  quintuplet | 5          | 4
  duplet     | 2          | 3
}

type Dots = Int where 0 <= it <= 2
type Eighths = Int where 1 <= it <= 4

// `also_plain` means the same as `plain`. It's there so that plain notes are drawn more often.
type Kind = plain | also_plain | tied | rest

type Start = unmarked | pickup | partial

// A note may open tuplets, and may close the innermost ones.
data DrawnNote { value: Value, dots: Dots, kind: Kind, opens: Opens, closes: Closes }

type Opens = List<Ratio> where it.size <= 2
type Closes = Int where 0 <= it <= 2

// If `is_topped_up`, a bar that has room gets a last note that fills it.
data DrawnBar {
  beats: List<Eighths>,
  start: Start,
  notes: List<DrawnNote>,
  is_topped_up: Bool,
  repeats: List<Repeat>,
} where beats.size > 0 and notes.size > 0 and repeats.size <= 2

// A "%" that follows a bar, and the beats of any time signature that comes between them.
type Repeat = in_same_time | in_new_time(Beats)
type Beats = List<Eighths> where it.size > 0

// `first` and `last` are the positions of its notes in the bar.
data ModelTuplet { ratio: Ratio, first: Int, last: Int }

// `text` is the note alone, without its tie or its tuplet marks.
data ModelNote {
  text: Text,
  written: Int,
  ticks: Int,
  is_rest: Bool = false,
  is_tied: Bool = false,
}

data ModelBar {
  number: Int = 0,
  beats: List<Int>,
  start: Start,
  notes: List<ModelNote>,
  tuplets: List<ModelTuplet>,
  repeat: Repeat? = none,
}

fn shown(ticks: Int) -> Text { "{ticks / ticks.gcd(whole)}/{whole / ticks.gcd(whole)}" }

// Returns them in the order that they open. One that nothing closes lasts to the last drawn note.
fn model_tuplets(bar: DrawnBar) -> List<ModelTuplet> {
  var tuplets = List<ModelTuplet>(), open = List<Int>()
  for at, drawn in bar.notes {
    for ratio in drawn.opens.first_items(max_tuplet_depth - open.size) {
      open.push(tuplets.size)
      tuplets.push(ModelTuplet { ratio, first: at, last: bar.notes.size - 1 })
    }

    for _ in 0..drawn.closes {
      if open.pop() is some(index) { tuplets[index].last = at }
    }
  }

  tuplets
}

fn model_notes(bar: DrawnBar, tuplets: [ModelTuplet]) -> List<ModelNote> {
  var notes = List<ModelNote>()
  for at, drawn in bar.notes {
    var written = whole / drawn.value.denominator, addition = written
    for _ in 0..drawn.dots {
      addition /= 2
      written += addition
    }

    var ticks = written
    for tuplet in tuplets {
      if tuplet.first <= at <= tuplet.last {
        ticks = ticks * tuplet.ratio.time / tuplet.ratio.notes
      }
    }

    is_rest = drawn.kind == :rest
    text = "{if is_rest { "r" } else { "" }}1/{drawn.value.denominator}{".".repeat(drawn.dots)}"
    is_tied = drawn.kind == :tied
    notes.push(ModelNote { text, written, ticks, is_rest, is_tied })
  }

  room = bar.beats.sum() * whole / 8 - notes.sum(note => note.ticks)
  if bar.is_topped_up and room > 0 {
    notes.push(ModelNote { text: shown(room), written: room, ticks: room })
  }

  notes
}

fn model_bars(drawn: [DrawnBar]) -> List<ModelBar> {
  var bars = List<ModelBar>()
  for bar in drawn {
    beats = in_ticks(bar.beats)
    tuplets = model_tuplets(bar)
    bars.push(ModelBar { beats, start: bar.start, notes: model_notes(bar, tuplets), tuplets })
  }

  // A tie to a rest or to nothing is refused, which the parser's tests cover.
  var can_tie = false
  for index in reverse 0..bars.size {
    if drawn[index].repeats.size > 0 and bars[index].notes[0].is_rest { can_tie = false }
    for at in reverse 0..bars[index].notes.size {
      edit note = bars[index].notes[at]
      note.is_tied = note.is_tied and can_tie
      can_tie = not note.is_rest
    }
  }

  numbered(with_repeats(bars, drawn))
}

// A repeat is the bar before it played again, without its mark.
fn with_repeats(typed: [ModelBar], drawn: [DrawnBar]) -> List<ModelBar> {
  var bars = List<ModelBar>()
  for at, bar in typed {
    bars.push(bar)
    for repeat in drawn[at].repeats {
      before = bars[bars.size - 1]
      beats = if repeat is :in_new_time(eighths) { in_ticks(eighths) } else { before.beats }
      bars.push(ModelBar { ..before, beats, start: :unmarked, repeat })
    }
  }

  bars
}

// A pickup that takes up just the room that a partial bar left, in a meter of the same length,
// isn't counted. Nor is one that opens the piece.
fn numbered(take bars: List<ModelBar>) -> List<ModelBar> {
  var count = 0
  for at in 0..bars.size {
    bar = bars[at]
    fills_the_room = bars.get(at - 1) is some(before)
      and before.start == :partial
      and before.beats.sum() == bar.beats.sum()
      and before.room() == bar.ticks_of_first(bar.notes.size)
    if not (bar.start == :pickup and (at == 0 or fills_the_room)) { count += 1 }
    bars[at].number = count
  }

  bars
}

fn in_ticks(beats: [Eighths]) -> List<Int> { beats.map(eighths => eighths * whole / 8) }

// `first` and `last` are the ends of the note's beam, and both are `at` if it has none. The
// brackets go inside the tuplets that hold the whole beam, and outside the others.
fn ModelBar.word(self, at: Int, first: Int, last: Int) -> Text {
  var word = @notes[at].text + if @notes[at].is_tied { "~" } else { "" }
  for holds_beam in [false, true] {
    for index in reverse 0..@tuplets.size {
      tuplet = @tuplets[index]
      if (tuplet.first <= first and last <= tuplet.last) != holds_beam { continue }
      if tuplet.first == at { word = "{tuplet.ratio.notes}:{tuplet.ratio.time}({word}" }
      if tuplet.last == at { word += ")" }
    }

    if not holds_beam and at == first < last { word = "[{word}" }
    if not holds_beam and first < last == at { word += "]" }
  }

  word
}

fn ModelBar.unbeamed(self) -> List<Text> { List.filled_by(@notes.size, at => @word(at, at, at)) }

fn ModelBar.name(self) -> Text { "{@beats.sum() * 8 / whole}/8" }

fn ModelBar.ticks_of_first(self, count: Int) -> Int { @notes[..count].sum(note => note.ticks) }

fn ModelBar.room(self) -> Int { @beats.sum() - @ticks_of_first(@notes.size) }

// The meter has a line to itself, and so does each note, so a problem's line says who's blamed.
fn ModelBar.source(self) -> Text {
  mark = if @start == :unmarked { "" } else { @start.name }
  meter = "time {@name()} = {@beats.map(beat => shown(beat)).join(" + ")}"
  match @repeat {
    none => "{meter} {mark}\n{@unbeamed().join("\n")} |\n"
    some(:in_same_time) => "% |\n"
    some(:in_new_time(_)) => "{meter} % |\n"
  }
}

fn ModelBar.is_beamed_to_next(self, at: Int) -> Bool {
  if at < 0 or at + 1 >= @notes.size { return false }
  if @notes[at..at + 2].any(note => note.is_rest or note.written >= whole / 4) { return false }

  offset = if @start == :pickup and @room() > 0 { @room() } else { 0 }
  from = offset + @ticks_of_first(at)
  to = offset + @ticks_of_first(at + 2)
  for count in 1..=@beats.size {
    if from < @beats[..count].sum() < to { return false }
  }

  to <= @beats.sum()
}

fn ModelBar.heading(self) -> Text {
  if @room() == 0 { return "bar {@number}" }
  if @room() < 0 { return "bar {@number} (overfull)" }
  "bar {@number} ({if @start == :unmarked { "short" } else { @start.name }})"
}

fn ModelBar.beamed(self) -> Text {
  var words = List<Text>()
  for at in 0..@notes.size {
    var first = at, last = at
    while @is_beamed_to_next(first - 1) { first -= 1 }
    while @is_beamed_to_next(last) { last += 1 }
    words.push(@word(at, first, last))
  }

  "{@heading()}: {words.join(" ")}"
}

fn ModelBar.problem(self, meter_line: Int) -> Text? {
  for at, note in @notes {
    excess = @ticks_of_first(at + 1) - @beats.sum()
    if excess <= 0 { continue }

    kind = if note.is_rest { "rest" } else { "note" }
    more = if at + 1 < @notes.size { ", with {@notes.size - at - 1} more to come" } else { "" }
    return "{meter_line + at + 1}: bar {@number} is overfull: "
      + "this {kind} exceeds {@name()} by {shown(excess)}{more}"
  }

  if @room() == 0 or @start != :unmarked { return none }
  "{meter_line + @notes.size}: bar {@number} is {shown(@room())} short of {@name()}"
}

fn tie_lines(bars: [ModelBar], index: Int) -> List<Text> {
  all = bars.flat_map(bar => bar.notes.map(note => (bar.number, note)))
  number = bars[index].number
  earlier = bars[..index].sum(bar => bar.notes.size)
  var lines = List<Text>()
  for first in earlier..earlier + bars[index].notes.size {
    if not all[first].1.is_tied or (first > 0 and all[first - 1].1.is_tied) { continue }

    var last = first
    while all[last].1.is_tied { last += 1 }
    chain = all[first..=last].map(pair => pair.1)
    ending = if all[last].0 == number { "" } else { ", ending in bar {all[last].0}" }
    names = chain.map(link => link.text).join("~")
    lines.push("  tie: {names} is one sound of {shown(chain.sum(link => link.ticks))}{ending}")
  }

  lines
}

fn expect_as_modeled(bars: [ModelBar]) {
  checked = report.check(Source(bars.map(bar => bar.source()).join("")))

  var lines = List<Text>(), problems = List<Text>(), line_number = 1, meter_line = 1
  for index, bar in bars {
    // A repeat's mistake is reported at the note that was typed.
    if bar.repeat is none { meter_line = line_number }
    lines.push(bar.beamed())
    lines.append(tie_lines(bars, index))
    if bar.problem(meter_line) is some(problem) { problems.push(problem) }
    line_number += bar.source().count("\n")
  }

  expect checked.listing.lines().map(line => Text(line)) == lines
  expect checked.problems.map(problem => "{problem.at.line}: {problem.message}") == problems

  // Without its beams, each bar is listed as it was written.
  unbeamed = checked.listing.replace("[", "").replace("]", "")
  expect unbeamed.lines().filter(line => line.starts_with("bar")).map(line => Text(line))
    == bars.map(bar => "{bar.heading()}: {bar.unbeamed().join(" ")}")
}

test "the report matches the model's" (first: DrawnBar, others: List<DrawnBar>) {
  expect_as_modeled(model_bars([first] + others))
}

// Drawn bars seldom add up to one, so this cuts each that it can ahead of its last note. The second
// half has the beats in reverse, and then any `extra` ones.
fn split(whole_bars: [ModelBar], marks: (Start, Start), extra: [Eighths]) -> List<ModelBar> {
  var bars = List<ModelBar>()
  for at, bar in whole_bars {
    last = bar.notes.size - 1
    is_repeated = whole_bars.get(at + 1) is some(next) and next.repeat is not none
    ends_in_tuplet = bar.tuplets.any(tuplet => tuplet.last == last)
    if last == 0 or bar.repeat is not none or is_repeated or ends_in_tuplet {
      bars.push(bar)
      continue
    }

    beats = bar.beats.reversed() + in_ticks(extra)
    bars.push(ModelBar { ..bar, start: marks.0, notes: copy bar.notes[..last] })
    bars.push(ModelBar { beats, start: marks.1, notes: [bar.notes[last]], tuplets: [] })
  }

  numbered(bars)
}

type FewBars = List<DrawnBar> where 1 <= it.size <= 6

test "the report on split bars, and on some that nearly are, matches the model's" (
  drawn: FewBars,
  marks: (Start, Start),
  extra: Eighths,
) {
  bars = model_bars(drawn)
  expect_as_modeled(split(bars, (:partial, :pickup), []))
  expect_as_modeled(split(bars, (:partial, :pickup), [extra]))
  expect_as_modeled(split(bars, marks, []))
}
