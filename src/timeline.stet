// A bar with all of its lengths counted in ticks of one size, and how well its notes fill it.
import big { Nat }
import ./fraction { Fraction }
import ./piece { Bar }

pub data Timeline { ticks_per_whole: Nat, bar: Nat, notes: List<Nat> }
  where not ticks_per_whole.is_zero()

pub type Fill =
  | full
  | short(missing: Nat)
  | overfull(note: Size, excess: Nat)  // The first note to pass the bar line, and by how much.

pub spec fn total(lengths: [Nat]) -> Int { lengths.sum(length => length.value()) }

pub fn Timeline.new(bar: Bar) -> Timeline {
  // Every length is counted exactly.
  spec whole = result.ticks_per_whole.value()
  claim whole > 0 and bar.meter.length.equals(result.bar.value(), whole)
  claim result.notes.size == bar.notes.size
  claim every at, note in bar.notes { note.written.equals(result.notes[at].value(), whole) }

  notes = bar.notes.map(note => note.written)
  ticks_per_whole = fraction.common_ticks(notes + [bar.meter.length])
  Timeline {
    ticks_per_whole,
    bar: bar.meter.length.in_ticks(ticks_per_whole),
    notes: notes.map(length => length.in_ticks(ticks_per_whole)),
  }
}

pub fn Timeline.as_fraction(self, ticks: Nat) -> Fraction {
  claim result.equals(ticks.value(), @ticks_per_whole.value())

  Fraction { numerator: ticks, denominator: @ticks_per_whole }
}

pub fn Timeline.fill(self) -> Fill {
  claim (result is :full) == (total(@notes) == @bar.value())
  claim (result is :overfull(_, _)) == (total(@notes) > @bar.value())
  claim if result is :short(missing) { total(@notes) + missing.value() == @bar.value() }
  claim if result is :overfull(note, excess) {
    note < @notes.size
      and excess.value() > 0
      and total(@notes[..=note]) == @bar.value() + excess.value()
  }

  // A note that fits is never blamed, and nor is one that comes after the note at fault.
  claim if result is :overfull(note, _) {
    every count in 0..=note { total(@notes[..count]) <= @bar.value() }
  }

  var end = Nat.zero()
  for at, length in @notes {
    invariant end.value() == total(@notes[..at]) and end.value() <= @bar.value()

    end = end.add(length)
    if end.compare(@bar) > 0 { return :overfull(at, distance(@bar, end)) }
  }

  if end.compare(@bar) == 0 { :full } else { :short(distance(end, @bar)) }
}

fn distance(from: Nat, to: Nat) -> Nat {
  proved require from.value() <= to.value()
  claim result.value() == to.value() - from.value()

  to.checked_sub(from) else never
}
