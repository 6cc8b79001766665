// Compares respelling with a slow and obvious model of its rules, on generated pieces, and reads
// the output back to see that no harm was done. The model counts time in ticks of one fixed size.
import ./fraction { Fraction }
import ./parser
import ./respelling { Respelled, respell }
import ./source { Source }

// Every length that's generated below is a whole number of these, and so is every shape in it.
const whole = 3 * 4096

table Length    | ticks: Int {
  quarter       | whole / 4
  eighth        | whole / 8
  three_eighths | whole * 3 / 8
  half          | whole / 2
  sixteenth     | whole / 16
  five_16ths    | whole * 5 / 16
  seven_32nds   | whole * 7 / 32
  five_eighths  | whole * 5 / 8
  twelfth       | whole / 12
  sixth         | whole / 6
  four_wholes   | whole * 4
  twenty_wholes | whole * 20
}

type Kind = plain | tied | rest
type Start = unmarked | pickup | partial

// A bar with room left may get a last note that fills it, or one that overfills it. `also_full`
// means the same as `full`. It's there so that more of the drawn bars pass, and so are respelled.
type Ending = full | also_full | as_drawn | overfull

data DrawnNote { length: Length, kind: Kind, is_triplet: Bool }

// A "%" keeps the beats of the bar before it, or changes them. If it's regrouped, its notes fill
// the new meter.
type Repeat = in_same_time | in_new_time(first: Length, second: Length) | regrouped(Beats)
type Beats = List<Length> where it.size <= 12

// Notes that don't fit are left out, and `last` gives the kind of any that the ending adds.
data DrawnBar {
  beats: List<Length>,
  start: Start,
  notes: List<DrawnNote>,
  ending: Ending,
  last: Kind,
  repeats: List<Repeat>,
} where 1 <= beats.size <= 12 and notes.size <= 12 and repeats.size <= 3

type DrawnBars = List<DrawnBar> where 1 <= it.size <= 9

fn DrawnBar.unrepeated(self) -> DrawnBar { DrawnBar { ..self, repeats: [] } }

data ModelNote { ticks: Int, kind: Kind, is_triplet: Bool = false }
data ModelBar { beats: List<Int>, start: Start, notes: List<ModelNote> }

fn model_bar(drawn: DrawnBar) -> ModelBar {
  var bar = ModelBar { beats: drawn.beats.map(beat => beat.ticks), start: drawn.start, notes: [] }
  for note in drawn.notes {
    if note.length.ticks > bar.room() { continue }
    bar.notes.push(ModelNote {
      ticks: note.length.ticks,
      kind: note.kind,
      is_triplet: note.is_triplet,
    })
  }

  if drawn.ending == :overfull {
    bar.notes.push(ModelNote { ticks: bar.room() + whole / 8, kind: drawn.last })
  } else if bar.notes.is_empty() or (drawn.ending != :as_drawn and bar.room() > 0) {
    bar.notes.push(ModelNote { ticks: bar.room(), kind: drawn.last })
  }

  // A tie to a rest or to nothing is refused, so only those to a note of the same bar are kept.
  for at in 0..bar.notes.size {
    can_tie = bar.notes.get(at + 1) is some(next) and next.kind != :rest
    if bar.notes[at].kind == :tied and not can_tie { bar.notes[at].kind = :plain }
  }

  bar
}

fn all_shapes() -> List<(Text, Int)> {
  var found = List<(Text, Int)>()
  for halvings in 0..=11 {
    name = if halvings == 0 { "2/1" } else { "1/{1 << (halvings - 1)}" }
    plain = (2 * whole) >> halvings
    found.push(("{name}..", plain + plain / 2 + plain / 4))
    found.push(("{name}.", plain + plain / 2))
    found.push(("{name}", plain))
  }

  found
}

const shapes: List<(Text, Int)> = all_shapes()  // These go from the longest to the shortest.

fn shape_of(ticks: Int) -> Text? { shapes.first_where(shape => shape.1 == ticks)?.0 }

fn longest_first(ticks: Int) -> List<Text>? {
  if ticks == 0 { return [] }
  (name, length) = try shapes.first_where(shape => shape.1 <= ticks)
  [name] + try longest_first(ticks - length)
}

fn ModelBar.room(self) -> Int { @beats.sum() - @notes.sum(note => note.ticks) }

fn ModelBar.passes(self) -> Bool { @room() == 0 or (@room() > 0 and @start != :unmarked) }

fn ModelBar.time_of(self, at: Int) -> Int {
  (if @start == :pickup { @room() } else { 0 }) + @notes[..at].sum(note => note.ticks)
}

fn ModelBar.boundaries(self) -> List<Int> {
  List.filled_by(@beats.size + 1, count => @beats[..count].sum())
}

fn ModelBar.sits_well(self, from: Int, to: Int, is_rest: Bool) -> Bool {
  boundaries = @boundaries()
  overlapped = List
    .filled_by(@beats.size, beat => beat)
    .filter(beat => boundaries[beat] < to and from < boundaries[beat + 1])
  if overlapped.size == 1 or (boundaries.has(from) and boundaries.has(to)) { return true }
  boundaries.has(from)
    and not is_rest
    and overlapped.all(beat => shape_of(@beats[beat]) is some(name) and not name.ends_with("."))
}

// Returns none if the rules never finish.
fn ModelBar.shapes_for(self, at: Int) -> List<Text>? {
  note = @notes[at]
  if note.is_triplet { return longest_first(note.ticks * 3 / 2) }

  from = @time_of(at)
  to = from + note.ticks
  if @sits_well(from, to, note.kind == :rest) and shape_of(note.ticks) is some(name) {
    return [name]
  }

  // Cut at every boundary, and then take out the cuts inside each run.
  boundaries = @boundaries()
  var cuts = [from] + boundaries.filter(time => from < time < to) + [to], names = List<Text>()
  while cuts.size > 1 {
    run = cuts.find_last_where(cut => {
      boundaries.has(cuts[0]) and boundaries.has(cut) and shape_of(cut - cuts[0]) is not none
    })

    end = run else 1
    part = try longest_first(cuts[end] - cuts[0])
    leads_in = not boundaries.has(cuts[0]) and boundaries.has(cuts[end])
    names.append(if leads_in { part.reversed() } else { part })
    cuts.remove_range(0, end)
  }

  names
}

fn ModelNote.written(self) -> List<Text> {
  ["{if @is_triplet { @ticks * 3 / 2 } else { @ticks }}/{whole}"]
}

fn ModelNote.line(self, names: [Text]) -> Text {
  var line = if @kind == :rest { "r{names.join(" r")}" } else { names.join("~ ") }
  if @is_triplet { line = "3:2({line})" }
  if @kind == :tied { "{line}~\n" } else { "{line}\n" }
}

// The meter has a line to itself, and so does each note, so a problem's line says who's blamed.
data ModelPiece {
  input: Text = "",
  output: Text = "",
  problems: List<Text> = [],
  last_bar: ModelBar? = none,
  number: Int = 0,  // This is the last bar's.
}

// A pickup isn't counted if it opens the piece, or completes a partial bar.
fn ModelPiece.counts(self, bar: ModelBar) -> Bool {
  if bar.start != :pickup { return true }
  before = @last_bar else return false
  not (before.start == :partial
    and before.beats.sum() == bar.beats.sum() == before.room() + bar.room())
}

fn ModelPiece.begin(edit self, bar: ModelBar) {
  if @counts(bar) { @number += 1 }
  @last_bar = bar

  beats = bar.beats.map(beat => "{beat}/{whole}").join(" + ")
  mark = if bar.start == :unmarked { "" } else { bar.start.name }
  meter = "time {bar.beats.sum()}/{whole} = {beats} {mark}\n"
  @input.add(meter)
  @output.add(meter)
  if not bar.passes() { @problems.push("bar {@number} is filled wrongly") }
}

fn ModelPiece.add(edit self, bar: ModelBar) {
  @begin(bar)
  for at, note in bar.notes {
    @input.add(note.line(note.written()))
    if not bar.passes() or (note.kind == :rest and note.ticks == bar.beats.sum()) {
      @output.add(note.line(note.written()))
    } else if bar.shapes_for(at) is some(names) and names.size <= 16 {
      @output.add(note.line(names))
    } else {
      @output.add(note.line(note.written()))
      kind = if note.kind == :rest { "rest" } else { "note" }
      @problems.push("{@input.count("\n")}: bar {@number}: this {kind} can't be respelled")
    }
  }

  @input.add("|\n")
  @output.add("|\n")
}

// Returns those of the beats that fit in so many ticks, and then one for what's left.
fn beats_to_fill(ticks: Int, drawn: [Length]) -> List<Int> {
  var beats = List<Int>()
  for beat in drawn {
    if beats.sum() + beat.ticks < ticks { beats.push(beat.ticks) }
  }

  beats + [ticks - beats.sum()]
}

// Says whether a shape that's printed for the typed bar sits badly in this repeat of it.
fn ModelBar.hides_a_beat(self, typed: ModelBar) -> Bool {
  for at, note in @notes {
    if note.is_triplet or (note.kind == :rest and note.ticks == typed.beats.sum()) { continue }
    names = typed.shapes_for(at) else continue
    if names.size > 16 { continue }

    var from = @time_of(at)
    for name in names {
      (_, ticks) = shapes.first_where(shape => shape.0 == name) else panic("that isn't a shape")
      if not @sits_well(from, from + ticks, note.kind == :rest) { return true }
      from += ticks
    }
  }

  false
}

// A "%" is printed as it is, and is only reported if it's filled wrongly or hides a beat.
fn model_piece(drawn: [DrawnBar]) -> ModelPiece {
  var piece = ModelPiece {}
  for drawn_bar in drawn {
    typed = model_bar(drawn_bar)
    piece.add(typed)
    var bar = ModelBar { ..typed, start: :unmarked }
    for repeat in drawn_bar.repeats {
      match repeat {
        :in_same_time => {}
        :in_new_time(first, second) => bar.beats = [first.ticks, second.ticks]
        :regrouped(beats) => bar.beats = beats_to_fill(bar.notes.sum(note => note.ticks), beats)
      }

      piece.begin(bar)
      piece.input.add("% |\n")
      piece.output.add("% |\n")
      if typed.passes() and bar.passes() and bar.hides_a_beat(typed) {
        message = "bar {piece.number}: this repeat hides a beat, so write it out"
        piece.problems.push("{piece.input.count("\n")}: {message}")
      }
    }
  }

  piece
}

// Returns the piece with its repeats and without them, since few drawn bars have none.
fn model_pieces(drawn: [DrawnBar]) -> List<ModelPiece> {
  [model_piece(drawn), model_piece(drawn.map(bar => bar.unrepeated()))]
}

fn expect_as_modeled(piece: ModelPiece) {
  result = respell(Source(piece.input))
  expect result.piece.utf8_lossy() == piece.output

  // The checker's own model covers the wording for a bar that's filled wrongly.
  expect piece.problems == result.problems.map(problem => {
    (bar, reason) = problem.message.cut_text(" is ")
    if reason is none { "{problem.at.line}: {problem.message}" } else { "{bar} is filled wrongly" }
  })
}

test "the respelling matches the model's" (drawn: DrawnBars) {
  for piece in model_pieces(drawn) { expect_as_modeled(piece) }
}

test "the halves of a split bar are respelled as the model says" (drawn: DrawnBar) {
  bar = model_bar(drawn)
  var piece = model_piece([drawn.unrepeated()])
  for cut in 1..bar.notes.size {
    piece.add(ModelBar { ..bar, start: :partial, notes: copy bar.notes[..cut] })
    piece.add(ModelBar { ..bar, start: :pickup, notes: copy bar.notes[cut..] })
  }

  expect_as_modeled(piece)
}

// Lists when each sound starts and ends, and when each bar does.
fn music_of(bytes: [u8]) -> List<Text> {
  var events = List<Text>(), time = Fraction(0, 1), is_sounding = false
  for bar in parser.parse(Source(bytes).tokens()) {
    for note in bar.notes {
      if not note.is_rest and not is_sounding { events.push("start at {time}") }
      time = fraction.sum([time, note.duration()])
      is_sounding = note.is_tied
      if not note.is_rest and not is_sounding { events.push("end at {time}") }
    }

    events.push("bar {bar.number} of {bar.meter.name} ends at {time}")
  }

  events
}

test "respelling never changes the music" (drawn: DrawnBars) {
  for piece in model_pieces(drawn) {
    expect music_of(respell(Source(piece.input)).piece) == music_of(piece.input)
  }
}

// Returns the messages, but of an overfull "%" only that it's overfull. Its typed bar's notes may
// have been cut, so a second run may blame another note, with more to come.
fn lasting_messages(result: Respelled) -> List<Text> {
  shortened = parser.parse(Source(result.piece).tokens())
    .filter(bar => bar.repeat_sign is not none)
    .map(bar => "bar {bar.number} is overfull")
  result.problems.map(problem => {
    shortened.first_where(start => problem.message.starts_with(start)) else problem.message
  })
}

test "respelling its own output changes nothing" (drawn: DrawnBars) {
  for piece in model_pieces(drawn) {
    once = respell(Source(piece.input))
    twice = respell(Source(once.piece))
    expect twice.piece == once.piece
    expect lasting_messages(twice) == lasting_messages(once)
  }
}

fn ticks_of(length: Fraction) -> Int {
  numerator = Int(length.numerator.to_u64() else panic("the lengths here are small"))
  denominator = Int(length.denominator.to_u64() else panic("the lengths here are small"))
  expect numerator * whole % denominator == 0
  numerator * whole / denominator
}

test "each note that's written is a shape that sits well, or is left for a reason" (
  drawn: DrawnBar,
) {
  bar = model_bar(drawn)
  if not bar.passes() { return }

  result = respell(Source(model_piece([drawn.unrepeated()]).input))
  var from = bar.time_of(0)
  for note in parser.parse(Source(result.piece).tokens())[0].notes {
    ticks = ticks_of(note.duration())
    is_reported = result.problems.any(problem => problem.at.line == note.token.line)
    if note.depth == 0 and not is_reported and not (note.is_rest and ticks == bar.beats.sum()) {
      expect shape_of(ticks) == note.token.text.trim_prefix("r")
      expect bar.sits_well(from, from + ticks, note.is_rest)
    }

    from += ticks
  }
}

test "what's printed sits well wherever it's played, or else something is reported" (
  drawn: DrawnBars,
) {
  // One mistake would excuse a whole piece, so each bar and its repeats are a piece of their own.
  for drawn_bar in drawn {
    result = respell(Source(model_piece([drawn_bar]).input))
    if not result.problems.is_empty() { continue }

    for bar in parser.parse(Source(result.piece).tokens()) {
      played = ModelBar {
        beats: bar.meter.beats.map(beat => ticks_of(beat)),
        start: if bar.mark == :pickup { :pickup } else { :unmarked },
        notes: bar.notes.map(note => ModelNote { ticks: ticks_of(note.duration()), kind: :plain }),
      }

      for at, note in bar.notes {
        expect note.depth > 0
          or played.sits_well(played.time_of(at), played.time_of(at + 1), note.is_rest)
      }
    }
  }
}

test "every note of a small bar is respelled as the model says" {
  lengths: List<Length> = [:eighth, :quarter, :three_eighths, :five_16ths]
  beats = [each(lengths).ticks, each(lengths).ticks, each(lengths).ticks]
  kind = each(Kind.plain, Kind.rest)
  sixteenths = beats.sum() * 16 / whole
  var piece = ModelPiece {}
  for from in 0..sixteenths {
    for to in from + 1..=sixteenths {
      notes = [from, to - from]
        .filter(count => count > 0)
        .map(count => ModelNote { ticks: count * whole / 16, kind })
      piece.add(ModelBar { beats: copy beats[..], start: :partial, notes })
    }
  }

  result = respell(Source(piece.input))
  expect result.piece.utf8_lossy() == piece.output and result.problems == []
}
