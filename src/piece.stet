// A piece as it's written: bars of notes and rests, each bar with its meter.
import ./fraction { Fraction }
import ./rational { Rational }
import ./rules
import ./source { Token }

// `name` is the bar's length as it was declared, such as 6/8.
pub type Meter {
  pub readonly name: Text,
  pub readonly length: Fraction,
  pub readonly beats: List<Fraction>,
}
  claim add_up_to(@beats, @length)

pub spec fn add_up_to(beats: [Fraction], length: Fraction) -> Bool {
  rational.sum(fraction.values(beats)).equals(length.value())
}

// Returns none if the beats don't add up to the bar's length.
pub fn Meter.of(take name: Text, take length: Fraction, take beats: List<Fraction>) -> Meter? {
  claim (result is not none) == add_up_to(beats, length)
  claim if result is some(meter) {
    meter.name == name and meter.length == length and meter.beats == beats
  }

  total = fraction.sum(beats)
  proof rational.equals_compare_alike(
    rational.sum(fraction.values(beats)),
    total.value(),
    length.value(),
  )
  if not total.is_as_long_as(length) { return none }
  Meter { name, length, beats }
}

// A note or a rest.
pub data Note {
  token: Token,
  is_rest: Bool,
  is_tied: Bool,      // Whether a tie joins it to the next note, which may be in the next bar.
  written: Fraction,  // Its length with its dots, before any tuplet is applied.
  scale: Fraction,    // What the tuplets around it multiply that by, all together.
  depth: Size,        // How many tuplets are around it.
  opens: List<Text>,  // The ratios of those that begin with it, from the outermost.
  closes: Size,       // How many end with it.
}

pub spec fn duration_of(note: Note) -> Rational { note.written.value().times(note.scale.value()) }

pub spec fn durations_of(notes: [Note]) -> [Rational] { notes.map(note => duration_of(note)) }

pub fn Note.duration(self) -> Fraction {
  claim result.value() == duration_of(self)

  @written.times(@scale)
}

// This goes by how the note is written, and not by how long it sounds.
pub fn Note.can_be_beamed(self) -> Bool {
  claim result == (not @is_rest and 4 * @written.numerator.value() < @written.denominator.value())

  not @is_rest and @written.is_less_than(Fraction(1, 4))
}

// Only a marked bar may be short. A pickup lacks its beginning, and a partial bar its end.
pub type Mark = pickup | partial

// A bar that's written as "%" shares the notes of the bar before it, with the tokens that were
// typed.
pub data Bar {
  number: Int,
  meter: Frozen<Meter>,
  mark: Mark? = none,
  notes: Frozen<List<Note>>,
  repeat_sign: Token? = none,
} where notes.size > 0

// Says whether this is the second half of a bar that's split in two, and `before` is the first.
pub fn Bar.completes(self, before: Bar) -> Bool {
  claim result == rules.are_one_split_bar(before, self)

  if before.mark != :partial or @mark != :pickup { return false }

  halves = [before.filled(), @filled()]
  together = fraction.sum(halves)

  // These sums have other denominators than the rule's, but the same values.
  spec exact = rules.filled(before).plus(rules.filled(self))
  spec added = halves[0].value().plus(halves[1].value())
  proof rational.equals_add_alike(
    rules.filled(before),
    halves[0].value(),
    rules.filled(self),
    halves[1].value(),
  )
  prove added.equals(together.value())
  proof rational.equals_compare_alike(exact, added, together.value())
  proof rational.equals_compare_alike(exact, together.value(), rules.length_of(self))
  before.meter.length.is_as_long_as(@meter.length) and together.is_as_long_as(@meter.length)
}

fn Bar.filled(self) -> Fraction {
  claim rules.filled(self).equals(result.value())

  fraction.sum(@notes.map(note => note.duration()))
}

// All of a piece's notes and rests, in order.
pub spec fn notes_of(bars: [Bar]) -> [Note] { bars.flat_map(bar => bar.notes) }

// Each "%" has just the notes and rests of the bar before it, with the next number and no mark.
pub spec fn repeats_are_exact(bars: [Bar]) -> Bool {
  every at, bar in bars {
    if bar.repeat_sign is not none {
      at > 0
        and bar.notes == bars[at - 1].notes
        and bar.number == bars[at - 1].number + 1
        and bar.mark is none
    }
  }
}

// The index of the bar in which this one's notes were typed.
pub spec fn typed_at(bars: [Bar], index: Int) -> Int {
  require 0 <= index < bars.size
  claim 0 <= result <= index and (result == 0 or bars[result].repeat_sign is none)

  if index > 0 and bars[index].repeat_sign is not none { typed_at(bars, index - 1) } else { index }
}

pub spec fn repeat_signs_of(bars: [Bar]) -> [Token] { bars.filter_map(bar => bar.repeat_sign) }

pub spec fn ends_with_tie(notes: [Note]) -> Bool {
  notes.size > 0 and notes[notes.size - 1].is_tied
}

pub spec fn no_rest_is_tied(notes: [Note]) -> Bool {
  every at, note in notes {
    if note.is_rest { not note.is_tied and not ends_with_tie(notes[..at]) }
  }
}
