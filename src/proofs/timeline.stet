// Lemmas that carry what's found in ticks over to the plain fractions of rules.stet.
part of timeline

// Counting in ticks finds what plain fractions would.
pub proof fn Timeline.fills_as(self, bar: Bar) {
  require @counts(bar)
  claim (total(@notes) < @bar.value()) == rules.is_short(bar)
  claim (total(@notes) > @bar.value()) == rules.is_overfull(bar)

  spec length = rules.length_of(bar)
  claim every count in 0..=@notes.size {
    is_counted(rules.filled_by(bar, count), total(@notes[..count]), @whole())
      and (total(@notes[..count]) > @bar.value())
        == length.is_less_than(rules.filled_by(bar, count))
  } by {
    counts_add_up(durations_of(bar.notes[..count]), tick_counts(@notes[..count]), @whole())
    counts_compare(
      length,
      rules.filled_by(bar, count),
      @bar.value(),
      total(@notes[..count]),
      @whole(),
    )
  }

  counts_add_up(durations_of(bar.notes), tick_counts(@notes), @whole())
  counts_compare(length, rules.filled(bar), @bar.value(), total(@notes), @whole())
}

// Text that shows the ticks between the bar line and the end of the first `count` notes shows the
// true gap.
pub proof fn Timeline.shows_gap(self, bar: Bar, count: Int, text: [u8]) {
  require @counts(bar), 0 <= count <= @notes.size

  spec end = rules.filled_by(bar, count)
  spec length = rules.length_of(bar)
  spec over = rational.of(total(@notes[..count]) - @bar.value(), @whole())
  spec under = rational.of(@bar.value() - total(@notes[..count]), @whole())
  claim if fraction.shows(text, over) { fraction.shows(text, end.minus(length)) }
  claim if fraction.shows(text, under) { fraction.shows(text, length.minus(end)) }

  @fills_as(bar)
  counts_combine(end, length, total(@notes[..count]), @bar.value(), @whole())
  counts_combine(length, end, @bar.value(), total(@notes[..count]), @whole())
}

pub proof fn Timeline.neighbors_share_a_beat(self, first: Int, last: Int, at: Int) {
  require first <= at < last, any beat in 0..@beats.size { @lie_in(first, last, beat) }
  claim any beat in 0..@beats.size { @lie_in(at, at + 1, beat) }
}

// A beat holds the same notes whether it's measured in ticks or in plain fractions.
pub proof fn Timeline.neighbors_agree(self, bar: Bar, at: Int) {
  require @counts(bar)
  claim every beat in 0..@beats.size {
    @lie_in(at, at + 1, beat) == rules.lie_in(bar, at, at + 1, beat)
  } by {
    if 0 <= at < @notes.size - 1 {
      @times_agree(bar, at, beat)
      @times_agree(bar, at + 2, beat + 1)
    }
  }
}

pub proof fn Timeline.times_agree(self, bar: Bar, notes: Int, beats: Int) {
  require @counts(bar), 0 <= notes <= @notes.size, 0 <= beats <= @beats.size

  spec time = rules.time_after(bar, notes)
  spec boundary = rules.boundary(bar, beats)
  claim time.is_less_than(boundary) == (@time_after(notes) < total(@beats[..beats]))
  claim boundary.is_less_than(time) == (total(@beats[..beats]) < @time_after(notes))
  claim rules.length_of(bar).is_less_than(time) == (@bar.value() < @time_after(notes))

  @counts_times(bar, notes, beats)
  counts_compare(rules.length_of(bar), time, @bar.value(), @time_after(notes), @whole())
  counts_compare(time, boundary, @time_after(notes), total(@beats[..beats]), @whole())
}

// The time after so many notes is counted exactly, and so is the time after so many beats.
pub proof fn Timeline.counts_times(self, bar: Bar, notes: Int, beats: Int) {
  require @counts(bar), 0 <= notes <= @notes.size, 0 <= beats <= @beats.size
  claim is_counted(rules.time_after(bar, notes), @time_after(notes), @whole())
  claim is_counted(rules.boundary(bar, beats), total(@beats[..beats]), @whole())

  @fills_as(bar)
  counts_combine(
    rules.length_of(bar).minus(rules.filled(bar)),
    rules.filled_by(bar, notes),
    @bar.value() - total(@notes),
    total(@notes[..notes]),
    @whole(),
  )
  counts_add_up(fraction.values(bar.meter.beats[..beats]), tick_counts(@beats[..beats]), @whole())
}
