// Chooses the shapes for a bar's notes and rests, so that they show its beats.
part proofs/spelling

import big { Nat }
import ./fraction { Fraction, counts_add_up, counts_combine, counts_compare, is_counted }
import ./piece { Bar, Note, duration_of }
import ./rational { Rational }
import ./rules
import ./shape { Shape }
import ./timeline { Timeline, distance, total }

const max_shapes = 16  // This limit is the owner's, and is for each note.

pub type Spelling =
  | shapes(List<Shape>)
  | whole_bar_rest  // It's copied as one sign, however long it is.
  | impossible

// Says whether these shapes may take the place of the bar's note at this position. They're just as
// long as it's written, and outside a tuplet each sits well where it comes to lie.
pub spec fn can_replace(shapes: [Shape], bar: Bar, at: Int) -> Bool {
  require 0 <= at < bar.notes.size

  note = bar.notes[at]
  1 <= shapes.size <= 16
    and rational.sum(shape.values(shapes)).equals(note.written.value())
    and (note.depth > 0 or sit_well(shapes, bar, at))
}

// The time in the bar at which these shapes are over, if they start where its note does.
pub spec fn time_after_shapes(shapes: [Shape], bar: Bar, at: Int) -> Rational {
  require 0 <= at < bar.notes.size

  rules.time_after(bar, at).plus(rational.sum(shape.values(shapes)))
}

// Says whether each of these shapes sits well, if they start where the bar's note does.
pub spec fn sit_well(shapes: [Shape], bar: Bar, at: Int) -> Bool {
  require 0 <= at < bar.notes.size

  every index in 0..shapes.size {
    rules.sits_well(
      bar,
      time_after_shapes(shapes[..index], bar, at),
      time_after_shapes(shapes[..index + 1], bar, at),
      bar.notes[at].is_rest,
    )
  }
}

// Says whether the note is as long as this shape, and sits well or is in a tuplet.
pub spec fn is_already(single: Shape, bar: Bar, at: Int) -> Bool {
  require 0 <= at < bar.notes.size

  note = bar.notes[at]
  single.value().equals(note.written.value())
    and (note.depth > 0
      or rules.sits_well(
        bar,
        rules.time_after(bar, at),
        rules.time_after(bar, at + 1),
        note.is_rest,
      ))
}

pub spec fn Spelling.suits(self, bar: Bar, at: Int) -> Bool {
  require 0 <= at < bar.notes.size

  if rules.is_whole_bar_rest(bar) { return self is :whole_bar_rest }
  match self {
    :shapes(shapes) => can_replace(shapes, bar, at) and every single: Shape {
      if is_already(single, bar, at) { shapes.size == 1 and shapes[0] == single }
    }
    :whole_bar_rest => false
    :impossible => every single: Shape { not is_already(single, bar, at) }
  }
}

pub spec fn all_suit(spellings: [Spelling], bar: Bar) -> Bool {
  spellings.size == bar.notes.size and every at, spelling in spellings { spelling.suits(bar, at) }
}

// Says whether what's printed for a note sits well where this bar plays it. One that's in a tuplet,
// or can't be respelled, doesn't count.
pub spec fn Spelling.shows_the_beats(self, bar: Bar, at: Int) -> Bool {
  require 0 <= at < bar.notes.size

  if bar.notes[at].depth > 0 { return true }
  match self {
    :shapes(shapes) => sit_well(shapes, bar, at)
    :whole_bar_rest =>
      rules.sits_well(bar, rules.time_after(bar, at), rules.time_after(bar, at + 1), true)
    :impossible => true
  }
}

pub spec fn all_show_the_beats(spellings: [Spelling], bar: Bar) -> Bool {
  spellings.size == bar.notes.size
    and every at, spelling in spellings { spelling.shows_the_beats(bar, at) }
}

// A note that's in no tuplet lasts as long as it's written.
pub spec fn only_tuplets_scale(bar: Bar) -> Bool {
  every note in bar.notes {
    if note.depth == 0 { note.scale.value() == rational.of(1, 1) }
  }
}

// Returns a spelling for each note and rest.
pub fn of_bar(bar: Bar, timeline: Timeline) -> List<Spelling> {
  proved require timeline.counts(bar), only_tuplets_scale(bar), not rules.is_overfull(bar)
  claim all_suit(result, bar)

  proof timeline.fills_as(bar)
  if bar.notes.size == 1 and bar.notes[0].is_rest and timeline.fill() is :full {
    return [:whole_bar_rest]
  }

  grid = Grid(timeline)
  var spellings = List<Spelling>(), start = timeline.start
  for at, note in bar.notes {
    invariant spellings.size == at and start.value() == timeline.time_after(at)

    end = start.add(timeline.notes[at])
    prove start.value() < end.value() <= grid.end()
    found = if note.depth > 0 {
      shape.split(note.written, max_shapes)
    } else {
      grid.shapes_for(start, end, note.is_rest)
    }

    prove if found is some(shapes) { can_replace(shapes, bar, at) } by {
      if found is some(shapes) {
        if note.depth > 0 {
          add_up_to(shapes, note.written.value())
        } else {
          grid.shapes_agree(timeline, bar, at, shapes)
        }
      }
    }

    prove every single: Shape {
      if is_already(single, bar, at) { found is some([only]) and only == single }
    } by {
      if note.depth == 0 { grid.is_already_in_ticks(timeline, bar, at, single) }
    }

    spellings.push(if found is some(shapes) { :shapes(shapes) } else { :impossible })
    start = end
  }

  spellings
}

// Says whether a shape that was chosen for the typed bar, outside a tuplet, sits badly in its
// repeat.
pub fn hide_a_beat(spellings: [Spelling], typed: Bar, repeat: Bar) -> Bool {
  proved require all_suit(spellings, typed), only_tuplets_scale(repeat)
  proved require repeat.notes == typed.notes, repeat.mark is none, rules.passes(repeat)
  claim result == not all_show_the_beats(spellings, repeat)

  if repeat.meter == typed.meter {
    proof suiting_shows_the_beats(spellings, typed)
    proof the_same_meter_hides_nothing(spellings, typed, repeat)
    return false
  }

  // The typed bar's beats may have cut a note more finely than the repeat's own ticks would.
  timeline = Timeline(repeat, spellings.flat_map(spelling => spelling.lengths()))
  proof timeline.fills_as(repeat)
  grid = Grid(timeline)
  var start = copy timeline.start
  for at, note in repeat.notes {
    invariant start.value() == timeline.time_after(at)

    if note.depth == 0 and spellings[at] is :shapes(shapes) {
      lengths = shapes.map(each_shape => each_shape.length().in_ticks(timeline.ticks_per_whole))
      proof grid.lengths_agree(shapes, lengths, start.value(), note.is_rest)
      proof grid.shapes_agree(timeline, repeat, at, shapes)
      if not grid.all_sit_well(lengths, start, note.is_rest) { return true }
    }

    prove spellings[at].shows_the_beats(repeat, at) by { a_whole_bar_rest_sits_well(repeat) }
    start = start.add(timeline.notes[at])
  }

  false
}

// Returns the lengths of its shapes, if it has any.
fn Spelling.lengths(self) -> List<Fraction> {
  if self is :shapes(shapes) { shapes.map(each_shape => each_shape.length()) } else { [] }
}

// The times in a bar at which its beats begin, and then its end. Like all times here, they're in
// ticks from the first beat.
type Grid { ticks_per_whole: Nat, boundaries: List<Nat> } where not ticks_per_whole.is_zero()
  claim @boundaries.size > 0 and @boundaries[0].value() == 0
  claim every later in 0..@boundaries.size {
    every earlier in 0..later { @boundaries[earlier].value() <= @boundaries[later].value() }
  }

fn Grid.new(timeline: Timeline) -> Grid {
  claim result.is_of(timeline)

  var boundaries: List<Nat> = [Nat.zero()]
  for at, beat in timeline.beats { boundaries.push(boundaries[at].add(beat)) }

  Grid { ticks_per_whole: timeline.ticks_per_whole, boundaries }
}

// Returns none if the note can't be written in few enough shapes.
fn Grid.shapes_for(self, start: Nat, end: Nat, is_rest: Bool) -> List<Shape>? {
  proved require start.value() < end.value() <= @end()
  claim if result is some(shapes) {
    shapes.size <= max_shapes and @lays_well(shapes, start.value(), end.value(), is_rest)
  }

  claim every single: Shape {
    if @holds(2 * start.value(), 2 * end.value(), is_rest)
        and single.value().equals(@between(start.value(), end.value())) {
      result is some([only]) and only == single
    }
  }

  if @sits_well(start, end, is_rest) and Shape.of(@length(start, end)) is some(single) {
    proof @lays_one_shape(single, start.value(), end.value(), is_rest)
    return [single]
  }

  var shapes = List<Shape>(), from = start
  while from.compare(end) < 0 {
    // The shapes so far reach just to `from`, and each of them sits well.
    invariant @lays_well(shapes, start.value(), from.value(), is_rest)

    to = @end_of_part(from, end)
    var part = try shape.split(@length(from, to), max_shapes - shapes.size)
    if not @is_boundary(from) and @is_boundary(to) { part.reverse() }
    proof @lays_part(part, from.value(), to.value(), is_rest)
    proof @lays_both(shapes, part, start.value(), from.value(), to.value(), is_rest)
    shapes.append(part)
    from = to
  }

  shapes
}

fn Grid.sits_well(self, start: Nat, end: Nat, is_rest: Bool) -> Bool {
  proved require start.value() < end.value() <= @end()
  claim result == @holds(2 * start.value(), 2 * end.value(), is_rest)

  first = @beat_at(start)
  if end.compare(@boundaries[first + 1]) <= 0 { return true }
  if not @is_boundary(start) { return false }
  if @is_boundary(end) { return true }
  if is_rest { return false }

  for beat in first..=@beat_at(end) {
    invariant every done in first..beat { @has_undotted(done) }

    if not @is_undotted(beat) { return false }
  }

  true
}

// Says whether notes of these lengths all sit well, one after another.
fn Grid.all_sit_well(self, lengths: [Nat], start: Nat, is_rest: Bool) -> Bool {
  proved require start.value() + total(lengths) <= @end()
  proved require every length in lengths { length.value() > 0 }
  claim result == every at in 0..lengths.size { @holds_one_of(lengths, at, start.value(), is_rest) }

  var from = start
  for at, length in lengths {
    invariant from.value() == start.value() + total(lengths[..at])

    to = from.add(length)
    prove @holds_one_of(lengths, at, start.value(), is_rest)
      == @holds(2 * from.value(), 2 * to.value(), is_rest)
    if not @sits_well(from, to, is_rest) { return false }
    from = to
  }

  true
}

// A part is the longest run of whole beats that adds up to a shape. If there's none, it goes on to
// the end of its beat, or of the note.
fn Grid.end_of_part(self, from: Nat, end: Nat) -> Nat {
  proved require from.value() < end.value() <= @end()
  claim from.value() < result.value() <= end.value()
  claim @is_in_one_beat(2 * from.value(), 2 * result.value())
    or (@has_boundary(2 * from.value())
      and @has_boundary(2 * result.value())
      and any run: Shape { run.value().equals(@between(from.value(), result.value())) })

  next = @beat_at(from) + 1
  if end.compare(@boundaries[next]) <= 0 { return end }

  if @is_boundary(from) {
    for later in reverse next + 1..=@beat_at(end) {
      if Shape.of(@length(from, @boundaries[later])) is not none { return @boundaries[later] }
    }
  }

  @boundaries[next]
}

// Returns the index of the last boundary that isn't after this time.
fn Grid.beat_at(self, time: Nat) -> Size {
  claim result < @boundaries.size
  claim every count, boundary in @boundaries {
    (count <= result) == (boundary.value() <= time.value())
  }

  @boundaries.partition_point(boundary => boundary.compare(time) <= 0) - 1
}

fn Grid.is_boundary(self, time: Nat) -> Bool {
  claim result == @has_boundary(2 * time.value())

  @boundaries[@beat_at(time)].compare(time) == 0
}

fn Grid.is_undotted(self, beat: Size) -> Bool {
  proved require beat + 1 < @boundaries.size
  claim result == @has_undotted(beat)

  Shape.of(@length(@boundaries[beat], @boundaries[beat + 1])) is some(found) and found.dots == 0
}

fn Grid.length(self, from: Nat, to: Nat) -> Fraction {
  proved require from.value() <= to.value()
  claim result.value() == @between(from.value(), to.value())

  Fraction { numerator: distance(from, to), denominator: @ticks_per_whole }
}
