// The rules of a bar, in plain fractions of a whole note. The claims on the report use these, so
// they don't depend on how the code counts in ticks.
import ./fraction
import ./piece { Bar, Note, durations_of }
import ./rational { Rational }
import ./shape { Shape }

pub spec fn length_of(bar: Bar) -> Rational { bar.meter.length.value() }

// How long the bar's first `count` notes last.
pub spec fn filled_by(bar: Bar, count: Int) -> Rational {
  require 0 <= count <= bar.notes.size

  rational.sum(durations_of(bar.notes[..count]))
}

pub spec fn filled(bar: Bar) -> Rational { filled_by(bar, bar.notes.size) }

pub spec fn is_short(bar: Bar) -> Bool { filled(bar).is_less_than(length_of(bar)) }

pub spec fn is_overfull(bar: Bar) -> Bool { length_of(bar).is_less_than(filled(bar)) }

// A full bar passes, and so does a short one that's marked. No other does.
pub spec fn passes(bar: Bar) -> Bool {
  filled(bar).equals(length_of(bar)) or (is_short(bar) and bar.mark is not none)
}

// Says whether these are a partial bar and a pickup that fill exactly one bar between them, in
// meters that are equally long.
pub spec fn are_one_split_bar(first: Bar, second: Bar) -> Bool {
  first.mark == :partial
    and second.mark == :pickup
    and length_of(first).equals(length_of(second))
    and filled(first).plus(filled(second)).equals(length_of(second))
}

// The first bar is 0 if it's a pickup, and otherwise 1. The halves of a split bar share a number,
// and every other bar takes the next.
pub spec fn has_right_number(bar: Bar, previous: Bar?) -> Bool {
  before = previous else return bar.number == if bar.mark == :pickup { 0 } else { 1 }
  bar.number - before.number == if are_one_split_bar(before, bar) { 0 } else { 1 }
}

pub spec fn are_numbered(bars: [Bar]) -> Bool {
  every at, bar in bars { has_right_number(bar, bars.get(at - 1)) }
}

// Says whether this note goes past the bar line, and none before it does.
pub spec fn first_overfills(bar: Bar, at: Int) -> Bool {
  0 <= at < bar.notes.size
    and length_of(bar).is_less_than(filled_by(bar, at + 1))
    and every count in 0..=at { not length_of(bar).is_less_than(filled_by(bar, count)) }
}

// The time in the bar at which its first `count` notes are over. A pickup that's short ends at the
// bar line, and any other bar starts on its first beat.
pub spec fn time_after(bar: Bar, count: Int) -> Rational {
  require 0 <= count <= bar.notes.size

  if bar.mark != :pickup or not is_short(bar) { return filled_by(bar, count) }
  length_of(bar).minus(filled(bar)).plus(filled_by(bar, count))
}

// The time at which the bar's first `count` beats are over.
pub spec fn boundary(bar: Bar, count: Int) -> Rational {
  require 0 <= count <= bar.meter.beats.size

  rational.sum(fraction.values(bar.meter.beats[..count]))
}

// Says whether the notes from `first` to `last` lie wholly within this beat.
pub spec fn lie_in(bar: Bar, first: Int, last: Int, beat: Int) -> Bool {
  0 <= first <= last < bar.notes.size
    and 0 <= beat < bar.meter.beats.size
    and not time_after(bar, first).is_less_than(boundary(bar, beat))
    and not boundary(bar, beat + 1).is_less_than(time_after(bar, last + 1))
}

pub spec fn is_short_note(note: Note) -> Bool {
  not note.is_rest and note.written.value().is_less_than(rational.of(1, 4))
}

// Neighbors that share a beat are beamed if they're written shorter than a quarter note.
pub spec fn is_beamed_to_next(bar: Bar, at: Int) -> Bool {
  0 <= at < bar.notes.size - 1
    and is_short_note(bar.notes[at])
    and is_short_note(bar.notes[at + 1])
    and any beat in 0..bar.meter.beats.size { lie_in(bar, at, at + 1, beat) }
}

pub spec fn is_boundary(bar: Bar, time: Rational) -> Bool {
  any count in 0..=bar.meter.beats.size { boundary(bar, count).equals(time) }
}

pub spec fn is_undotted_shape(length: Rational) -> Bool {
  any plain: Shape { plain.dots == 0 and plain.value().equals(length) }
}

// Says whether a note or a rest that lasts between these times in the bar sits well.
pub spec fn sits_well(bar: Bar, start: Rational, end: Rational, is_rest: Bool) -> Bool {
  if any beat in 0..bar.meter.beats.size {
    not start.is_less_than(boundary(bar, beat)) and not boundary(bar, beat + 1).is_less_than(end)
  } {
    return true
  }

  if not is_boundary(bar, start) { return false }
  if is_boundary(bar, end) { return true }
  not is_rest and every beat in 0..bar.meter.beats.size {
    if boundary(bar, beat).is_less_than(end) and start.is_less_than(boundary(bar, beat + 1)) {
      is_undotted_shape(bar.meter.beats[beat].value())
    }
  }
}

pub spec fn is_whole_bar_rest(bar: Bar) -> Bool {
  bar.notes.size == 1 and bar.notes[0].is_rest and filled(bar).equals(length_of(bar))
}

// In the same meter, a repeat of a full bar passes. It's also beamed like the bar before it, unless
// that's a short pickup, which lies differently against the beats.
pub proof fn a_repeat_is_like_its_bar(bars: [Bar], index: Int) {
  require piece.repeats_are_exact(bars), 0 < index < bars.size
  require bars[index].repeat_sign is not none, bars[index].meter == bars[index - 1].meter

  spec before = bars[index - 1]
  spec repeat = bars[index]
  claim passes(repeat) == filled(before).equals(length_of(before))
  claim if before.mark != :pickup or not is_short(before) {
    every at: Int {
      is_beamed_to_next(repeat, at) == is_beamed_to_next(before, at)
    }
  }
}
