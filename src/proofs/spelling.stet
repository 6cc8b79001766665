// The rule for sitting well as a Grid sees it, and lemmas that carry it over to the plain fractions
// of rules.stet. A shape may end halfway through a tick, so that rule counts in halves of them.
part of spelling

spec fn Grid.is_of(self, timeline: Timeline) -> Bool {
  @ticks_per_whole == timeline.ticks_per_whole
    and @boundaries.size == timeline.beats.size + 1
    and every count, boundary in @boundaries { boundary.value() == total(timeline.beats[..count]) }
}

spec fn Grid.end(self) -> Int { @boundaries[@boundaries.size - 1].value() }

spec fn Grid.between(self, from: Int, to: Int) -> Rational {
  rational.of(to - from, @ticks_per_whole.value())
}

spec fn Grid.halves_per_whole(self) -> Int { 2 * @ticks_per_whole.value() }

spec fn Grid.has_boundary(self, halves: Int) -> Bool {
  any count in 0..@boundaries.size { 2 * @boundaries[count].value() == halves }
}

spec fn Grid.is_in_one_beat(self, start: Int, end: Int) -> Bool {
  any beat in 0..@boundaries.size - 1 {
    2 * @boundaries[beat].value() <= start and end <= 2 * @boundaries[beat + 1].value()
  }
}

spec fn Grid.has_undotted(self, beat: Int) -> Bool {
  0 <= beat < @boundaries.size - 1
    and rules.is_undotted_shape(@between(@boundaries[beat].value(), @boundaries[beat + 1].value()))
}

// Says whether a note between these times, in halves, sits well.
spec fn Grid.holds(self, start: Int, end: Int, is_rest: Bool) -> Bool {
  if @is_in_one_beat(start, end) { return true }
  if not @has_boundary(start) { return false }
  if @has_boundary(end) { return true }
  not is_rest and every beat in 0..@boundaries.size - 1 {
    if 2 * @boundaries[beat].value() < end and start < 2 * @boundaries[beat + 1].value() {
      @has_undotted(beat)
    }
  }
}

// The time in halves at which the first `count` shapes are over, if they begin at the tick `start`.
spec fn Grid.time_after(self, shapes: [Shape], start: Int, count: Int) -> Int {
  require 0 <= count <= shapes.size

  2 * start + shape.total(shapes[..count], @halves_per_whole())
}

spec fn Grid.fills(self, shapes: [Shape], start: Int, end: Int) -> Bool {
  shape.are_whole_ticks(shapes, @halves_per_whole())
    and shape.total(shapes, @halves_per_whole()) == 2 * (end - start)
}

// Says whether each of these shapes sits well, if they begin at the tick `start`.
spec fn Grid.holds_all(self, shapes: [Shape], start: Int, is_rest: Bool) -> Bool {
  every at in 0..shapes.size {
    @holds(@time_after(shapes, start, at), @time_after(shapes, start, at + 1), is_rest)
  }
}

// Says whether these shapes last from one tick to another, and each of them sits well.
spec fn Grid.lays_well(self, shapes: [Shape], start: Int, end: Int, is_rest: Bool) -> Bool {
  @fills(shapes, start, end) and @holds_all(shapes, start, is_rest)
}

proof fn Grid.lays_one_shape(self, single: Shape, start: Int, end: Int, is_rest: Bool) {
  require start < end,
    @holds(2 * start, 2 * end, is_rest),
    single.value().equals(@between(start, end))
  claim @lays_well([single], start, end, is_rest)
}

// A part is either one shape between two boundaries, or any number of them within one beat.
proof fn Grid.lays_part(self, shapes: [Shape], start: Int, end: Int, is_rest: Bool) {
  require @fills(shapes, start, end)
  require @is_in_one_beat(2 * start, 2 * end)
    or (shapes.size == 1 and @has_boundary(2 * start) and @has_boundary(2 * end))
  claim @lays_well(shapes, start, end, is_rest)
}

proof fn Grid.lays_both(
  self,
  first: [Shape],
  second: [Shape],
  start: Int,
  middle: Int,
  end: Int,
  is_rest: Bool,
) {
  require @lays_well(first, start, middle, is_rest), @lays_well(second, middle, end, is_rest)
  claim @lays_well(first + second, start, end, is_rest)

  spec both = first + second

  prove every count in first.size..=both.size {
    @time_after(both, start, count) == @time_after(second, middle, count - first.size)
  }
}

proof fn add_up_to(shapes: [Shape], length: Rational) {
  spec whole = 2 * length.denominator

  require whole > 0,
    shape.are_whole_ticks(shapes, whole),
    shape.total(shapes, whole) == 2 * length.numerator

  claim rational.sum(shape.values(shapes)).equals(length)

  counts_add_up(shape.values(shapes), shape.tick_counts(shapes, whole), whole)
}

proof fn undotted_alike(a: Rational, same: Rational) {
  require a.denominator > 0, same.denominator > 0, a.equals(same)
  claim rules.is_undotted_shape(a) == rules.is_undotted_shape(same)
}

// A time lies the same way against each boundary, in halves or in plain fractions.
proof fn Grid.time_agrees(self, timeline: Timeline, bar: Bar, time: Rational, halves: Int) {
  require @is_of(timeline), timeline.counts(bar), is_counted(time, halves, @halves_per_whole())
  claim every count in 0..@boundaries.size {
    time.is_less_than(rules.boundary(bar, count)) == (halves < 2 * @boundaries[count].value())
      and rules.boundary(bar, count).is_less_than(time) == (2 * @boundaries[count].value() < halves)
      and rules.boundary(bar, count).equals(time) == (2 * @boundaries[count].value() == halves)
  } by {
    timeline.counts_times(bar, 0, count)
    counts_compare(
      rules.boundary(bar, count),
      time,
      2 * @boundaries[count].value(),
      halves,
      @halves_per_whole(),
    )
  }
}

proof fn Grid.sitting_agrees(
  self,
  timeline: Timeline,
  bar: Bar,
  start: Rational,
  end: Rational,
  from: Int,
  to: Int,
  is_rest: Bool,
) {
  require @is_of(timeline), timeline.counts(bar)
  require is_counted(start, from, @halves_per_whole()), is_counted(end, to, @halves_per_whole())
  claim rules.sits_well(bar, start, end, is_rest) == @holds(from, to, is_rest)

  @time_agrees(timeline, bar, start, from)
  @time_agrees(timeline, bar, end, to)
  prove every beat in 0..bar.meter.beats.size {
    rules.is_undotted_shape(bar.meter.beats[beat].value()) == @has_undotted(beat)
  } by {
    undotted_alike(
      bar.meter.beats[beat].value(),
      @between(@boundaries[beat].value(), @boundaries[beat + 1].value()),
    )
  }

  prove rules.is_boundary(bar, start) == @has_boundary(from)
  prove rules.is_boundary(bar, end) == @has_boundary(to)
}

// Shapes add up to a note, and sit well in its place, in halves just when they do in plain
// fractions.
proof fn Grid.shapes_agree(self, timeline: Timeline, bar: Bar, at: Int, shapes: [Shape]) {
  require @is_of(timeline), timeline.counts(bar), only_tuplets_scale(bar)
  require 0 <= at < bar.notes.size, bar.notes[at].depth == 0
  require shape.are_whole_ticks(shapes, @halves_per_whole())

  spec note = bar.notes[at]
  spec from = timeline.time_after(at)
  claim rational.sum(shape.values(shapes)).equals(note.written.value())
    == @fills(shapes, from, timeline.time_after(at + 1))
  claim sit_well(shapes, bar, at) == @holds_all(shapes, from, note.is_rest)

  spec whole = @halves_per_whole()
  spec start = rules.time_after(bar, at)
  timeline.counts_times(bar, at, 0)
  counts_add_up(shape.values(shapes), shape.tick_counts(shapes, whole), whole)
  counts_compare(
    rational.sum(shape.values(shapes)),
    note.written.value(),
    shape.total(shapes, whole),
    2 * timeline.notes[at].value(),
    whole,
  )
  prove every count in 0..=shapes.size {
    is_counted(time_after_shapes(shapes[..count], bar, at), @time_after(shapes, from, count), whole)
  } by {
    first = shapes[..count]
    counts_add_up(shape.values(first), shape.tick_counts(first, whole), whole)
    counts_combine(
      start,
      rational.sum(shape.values(first)),
      2 * from,
      shape.total(first, whole),
      whole,
    )
  }

  prove every index in 0..shapes.size {
    rules.sits_well(
      bar,
      time_after_shapes(shapes[..index], bar, at),
      time_after_shapes(shapes[..index + 1], bar, at),
      note.is_rest,
    )
      == @holds(
        @time_after(shapes, from, index),
        @time_after(shapes, from, index + 1),
        note.is_rest,
      )
  } by {
    @sitting_agrees(
      timeline,
      bar,
      time_after_shapes(shapes[..index], bar, at),
      time_after_shapes(shapes[..index + 1], bar, at),
      @time_after(shapes, from, index),
      @time_after(shapes, from, index + 1),
      note.is_rest,
    )
  }
}

proof fn Grid.is_already_in_ticks(self, timeline: Timeline, bar: Bar, at: Int, single: Shape) {
  require @is_of(timeline), timeline.counts(bar), only_tuplets_scale(bar)
  require 0 <= at < bar.notes.size, bar.notes[at].depth == 0

  spec start = timeline.time_after(at)
  spec end = timeline.time_after(at + 1)
  claim if is_already(single, bar, at) {
    @holds(2 * start, 2 * end, bar.notes[at].is_rest)
      and single.value().equals(@between(start, end))
  }

  timeline.counts_times(bar, at, 0)
  timeline.counts_times(bar, at + 1, 0)
  @sitting_agrees(
    timeline,
    bar,
    rules.time_after(bar, at),
    rules.time_after(bar, at + 1),
    2 * start,
    2 * end,
    bar.notes[at].is_rest,
  )
  rational.equals_compare_alike(bar.notes[at].written.value(), @between(start, end), single.value())
}

// Says whether the note at this position sits well, if notes of these lengths follow one another
// from the tick `start`.
spec fn Grid.holds_one_of(self, lengths: [Nat], at: Int, start: Int, is_rest: Bool) -> Bool {
  require 0 <= at < lengths.size

  @holds(2 * (start + total(lengths[..at])), 2 * (start + total(lengths[..at + 1])), is_rest)
}

// Shapes sit well just when their lengths in whole ticks do.
proof fn Grid.lengths_agree(self, shapes: [Shape], lengths: [Nat], start: Int, is_rest: Bool) {
  require lengths.size == shapes.size
  require every at, length in lengths {
    is_counted(shapes[at].value(), length.value(), @ticks_per_whole.value())
  }

  claim @fills(shapes, start, start + total(lengths))
  claim every length in lengths { length.value() > 0 }
  claim @holds_all(shapes, start, is_rest)
    == every at in 0..lengths.size { @holds_one_of(lengths, at, start, is_rest) }

  prove every at, length in lengths { shapes[at].ticks(@halves_per_whole()) == 2 * length.value() }
  prove every count in 0..=shapes.size {
    @time_after(shapes, start, count) == 2 * (start + total(lengths[..count]))
  }
}

proof fn a_whole_bar_rest_sits_well(bar: Bar) {
  claim if rules.is_whole_bar_rest(bar) {
    rules.sits_well(bar, rules.time_after(bar, 0), rules.time_after(bar, 1), true)
  }

  if rules.is_whole_bar_rest(bar) {
    last = rules.boundary(bar, bar.meter.beats.size)
    rational.equals_compare_alike(last, rules.length_of(bar), rules.filled(bar))

    // It starts on the first boundary, and ends on the last.
    prove rules.boundary(bar, 0).equals(rules.time_after(bar, 0))
      and last.equals(rules.time_after(bar, 1))
  }
}

pub proof fn suiting_shows_the_beats(spellings: [Spelling], bar: Bar) {
  require all_suit(spellings, bar)
  claim all_show_the_beats(spellings, bar)

  a_whole_bar_rest_sits_well(bar)
}

proof fn the_same_meter_hides_nothing(spellings: [Spelling], typed: Bar, repeat: Bar) {
  require all_show_the_beats(spellings, typed), not rules.is_short(repeat)
  require repeat.notes == typed.notes, repeat.meter == typed.meter
  claim all_show_the_beats(spellings, repeat)
}
