// A bar with all of its lengths counted in ticks of one size, and how well its notes fill it.
part proofs/timeline

import big { Nat }
import ./fraction { Fraction, counts_add_up, counts_combine, counts_compare, is_counted }
import ./piece { Bar, duration_of, durations_of }
import ./rational
import ./rules

pub data Timeline {
  ticks_per_whole: Nat,
  bar: Nat,
  beats: List<Nat>,
  start: Nat,  // How far into the bar the first note begins.
  notes: List<Nat>,
} where not ticks_per_whole.is_zero() and notes.all(length => not length.is_zero())

pub type Fill =
  | full
  | short(missing: Nat)
  | overfull(note: Size, excess: Nat)  // The first note to pass the bar line, and by how much.

pub spec fn tick_counts(lengths: [Nat]) -> [Int] { lengths.map(length => length.value()) }

pub spec fn total(lengths: [Nat]) -> Int { lengths.sum(length => length.value()) }

// The time in the bar at which its first `count` notes are over.
pub spec fn Timeline.time_after(self, count: Int) -> Int {
  require 0 <= count <= @notes.size

  @start.value() + total(@notes[..count])
}

// How many ticks a whole note has.
pub spec fn Timeline.whole(self) -> Int { @ticks_per_whole.value() }

// Says whether every length in the bar is counted exactly, and so is the time before it starts.
pub spec fn Timeline.counts(self, bar: Bar) -> Bool {
  @whole() > 0
    and is_counted(bar.meter.length.value(), @bar.value(), @whole())
    and total(@beats) == @bar.value()
    and @beats.size == bar.meter.beats.size
    and @notes.size == bar.notes.size
    and (every at, beat in bar.meter.beats {
      is_counted(beat.value(), @beats[at].value(), @whole())
    })
    and (every at, note in bar.notes {
      is_counted(duration_of(note), @notes[at].value(), @whole())
    })
    and @start.value() == if bar.mark == :pickup { max(@bar.value() - total(@notes), 0) } else { 0 }
}

// The ticks are fine enough to count any `others` too.
pub fn Timeline.new(bar: Bar, others: [Fraction] = []) -> Timeline {
  claim result.counts(bar)

  notes = bar.notes.map(note => note.duration())
  ticks_per_whole = fraction.common_ticks(notes + bar.meter.beats + [bar.meter.length] + others)
  var timeline = Timeline {
    ticks_per_whole,
    bar: bar.meter.length.in_ticks(ticks_per_whole),
    beats: bar.meter.beats.map(length => length.in_ticks(ticks_per_whole)),
    start: Nat.zero(),
    notes: notes.map(length => length.in_ticks(ticks_per_whole)),
  }

  spec beats = fraction.values(bar.meter.beats)
  proof counts_add_up(beats, tick_counts(timeline.beats), timeline.whole())
  proof counts_compare(
    rational.sum(beats),
    bar.meter.length.value(),
    total(timeline.beats),
    timeline.bar.value(),
    timeline.whole(),
  )

  if bar.mark == :pickup and timeline.fill() is :short(missing) { timeline.start = missing }
  timeline
}

pub fn Timeline.as_fraction(self, ticks: Nat) -> Fraction {
  claim result.value() == rational.of(ticks.value(), @whole())

  Fraction { numerator: ticks, denominator: @ticks_per_whole }
}

pub fn Timeline.fill(self) -> Fill {
  claim (result is :full) == (total(@notes) == @bar.value())
  claim (result is :overfull(_, _)) == (total(@notes) > @bar.value())
  claim if result is :short(missing) { total(@notes) + missing.value() == @bar.value() }
  claim if result is :overfull(note, excess) {
    note < @notes.size
      and excess.value() > 0
      and total(@notes[..=note]) == @bar.value() + excess.value()
  }

  // A note that fits is never blamed, and nor is one that comes after the note at fault.
  claim if result is :overfull(note, _) {
    every count in 0..=note { total(@notes[..count]) <= @bar.value() }
  }

  var end = Nat.zero()
  for at, length in @notes {
    invariant end.value() == total(@notes[..at]) and end.value() <= @bar.value()

    end = end.add(length)
    if end.compare(@bar) > 0 { return :overfull(at, distance(@bar, end)) }
  }

  if end.compare(@bar) == 0 { :full } else { :short(distance(end, @bar)) }
}

// Says whether the notes from `first` to `last` lie wholly within this beat.
pub spec fn Timeline.lie_in(self, first: Int, last: Int, beat: Int) -> Bool {
  0 <= first <= last < @notes.size
    and 0 <= beat < @beats.size
    and total(@beats[..beat]) <= @time_after(first)
    and @time_after(last + 1) <= total(@beats[..=beat])
}

// Returns the beat that each note lies in. That's none if it lasts over the end of a beat, or comes
// after the last.
pub fn Timeline.beat_of_each_note(self) -> List<Size?> {
  claim result.size == @notes.size
  claim every at in 0..@notes.size {
    if result[at] is some(beat) { @lie_in(at, at, beat) }
  }

  claim every at in 0..@notes.size {
    every beat in 0..@beats.size {
      if @lie_in(at, at, beat) { result[at] == some(beat) }
    }
  }

  var found = List<Size?>(), time = @start, beats_begun: Size = 0, beat_end = Nat.zero()
  for at, length in @notes {
    invariant found.size == at and time.value() == @time_after(at)
    invariant beats_begun <= @beats.size and beat_end.value() == total(@beats[..beats_begun])
    invariant beats_begun == 0 or total(@beats[..beats_begun - 1]) <= time.value()
    invariant every done in 0..at {
      if found[done] is some(beat) { @lie_in(done, done, beat) }
    }

    invariant every done in 0..at {
      every beat in 0..@beats.size {
        if @lie_in(done, done, beat) { found[done] == some(beat) }
      }
    }

    while beats_begun < @beats.size and beat_end.compare(time) <= 0 {
      invariant beats_begun <= @beats.size and beat_end.value() == total(@beats[..beats_begun])
      invariant beats_begun == 0 or total(@beats[..beats_begun - 1]) <= time.value()

      beat_end = beat_end.add(@beats[beats_begun])
      beats_begun += 1
    }

    time = time.add(length)
    found.push(if time.compare(beat_end) <= 0 { beats_begun - 1 } else { none })
  }

  found
}

pub fn distance(from: Nat, to: Nat) -> Nat {
  proved require from.value() <= to.value()
  claim result.value() == to.value() - from.value()

  to.checked_sub(from) else never
}
