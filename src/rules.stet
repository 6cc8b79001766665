// The rules of a bar, in plain fractions of a whole note. The claims on the report use these, so
// they don't depend on how the code counts in ticks.
import ./piece { Bar, durations_of }
import ./rational { Rational }

pub spec fn length_of(bar: Bar) -> Rational { bar.meter.length.value() }

// How long the bar's first `count` notes last.
pub spec fn filled_by(bar: Bar, count: Int) -> Rational {
  require 0 <= count <= bar.notes.size

  rational.sum(durations_of(bar.notes[..count]))
}

pub spec fn filled(bar: Bar) -> Rational { filled_by(bar, bar.notes.size) }

pub spec fn is_short(bar: Bar) -> Bool { filled(bar).is_less_than(length_of(bar)) }

pub spec fn is_overfull(bar: Bar) -> Bool { length_of(bar).is_less_than(filled(bar)) }

// A full bar passes, and so does a short one that's marked. No other does.
pub spec fn passes(bar: Bar) -> Bool {
  filled(bar).equals(length_of(bar)) or (is_short(bar) and bar.mark is not none)
}

// Says whether this note goes past the bar line, and none before it does.
pub spec fn first_overfills(bar: Bar, at: Int) -> Bool {
  0 <= at < bar.notes.size
    and length_of(bar).is_less_than(filled_by(bar, at + 1))
    and every count in 0..=at { not length_of(bar).is_less_than(filled_by(bar, count)) }
}
