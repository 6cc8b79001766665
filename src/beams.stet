// Groups a bar's notes under beams.
import ./piece { Bar, Note }
import ./rules
import ./timeline { Timeline }

// A beam covers the notes from `first` to `last`. One note by itself has a flag, and no beam.
pub data Beam { first: Size, last: Size } where first < last

pub spec fn joins_next(beams: [Beam], at: Int) -> Bool {
  any beam in beams { beam.first <= at < beam.last }
}

pub spec fn are_in_order(beams: [Beam]) -> Bool {
  every at in 1..beams.size { beams[at - 1].last < beams[at].first }
}

// Says whether these beams join just the neighbors that the rules say to.
pub spec fn are_right_for(beams: [Beam], bar: Bar) -> Bool {
  are_in_order(beams)
    and (every beam in beams { beam.last < bar.notes.size })
    and every at in 0..bar.notes.size { joins_next(beams, at) == rules.is_beamed_to_next(bar, at) }
}

pub fn of_bar(bar: Bar, timeline: Timeline) -> List<Beam> {
  proved require timeline.counts(bar)
  claim are_right_for(result, bar)
  claim every beam in result { stays_in_its_beat(beam, bar) }

  beams = find(bar.notes, timeline)
  prove every at in 0..bar.notes.size {
    joins_next(beams, at) == rules.is_beamed_to_next(bar, at)
  } by {
    timeline.neighbors_agree(bar, at)
    if beams.first_where(beam => beam.first <= at < beam.last) is some(beam) {
      timeline.neighbors_share_a_beat(beam.first, beam.last, at)
    }
  }

  prove every beam in beams { stays_in_its_beat(beam, bar) } by { beat_holds(beam, bar, timeline) }
  beams
}

// The beam crosses no declared beat boundary, and doesn't run past the bar line.
spec fn stays_in_its_beat(beam: Beam, bar: Bar) -> Bool {
  if beam.last >= bar.notes.size { return false }

  start = rules.time_after(bar, beam.first)
  end = rules.time_after(bar, beam.last + 1)
  not rules.length_of(bar).is_less_than(end) and every count in 0..=bar.meter.beats.size {
    not (start.is_less_than(rules.boundary(bar, count))
      and rules.boundary(bar, count).is_less_than(end))
  }
}

proof fn beat_holds(beam: Beam, bar: Bar, timeline: Timeline) {
  require timeline.counts(bar)
  require any beat in 0..timeline.beats.size { timeline.lie_in(beam.first, beam.last, beat) }
  claim stays_in_its_beat(beam, bar)

  start = rules.time_after(bar, beam.first)
  end = rules.time_after(bar, beam.last + 1)
  timeline.times_agree(bar, beam.last + 1, 0)
  prove every count in 0..=bar.meter.beats.size {
    not (start.is_less_than(rules.boundary(bar, count))
      and rules.boundary(bar, count).is_less_than(end))
  } by {
    timeline.times_agree(bar, beam.first, count)
    timeline.times_agree(bar, beam.last + 1, count)
  }
}

fn find(notes: [Note], timeline: Timeline) -> List<Beam> {
  require notes.size == timeline.notes.size
  claim are_in_order(result)

  // A beam covers only short notes, and they share a beat.
  claim every beam in result {
    beam.last < notes.size and every at in beam.first..=beam.last { rules.is_short_note(notes[at]) }
  }

  claim every beam in result {
    any beat in 0..timeline.beats.size { timeline.lie_in(beam.first, beam.last, beat) }
  }

  // Short neighbors that share a beat are always under one beam.
  claim every at in 0..notes.size - 1 {
    every beat in 0..timeline.beats.size {
      if rules.is_short_note(notes[at])
          and rules.is_short_note(notes[at + 1])
          and timeline.lie_in(at, at + 1, beat) {
        joins_next(result, at)
      }
    }
  }

  var beats = timeline.beat_of_each_note()
  for at, note in notes {
    if not note.can_be_beamed() { beats[at] = none }
  }

  beams = runs(beats)
  prove every beam in beams {
    beats[beam.first] is some(beat)
      and beats[beam.last] == some(beat)
      and timeline.lie_in(beam.first, beam.last, beat)
  }

  beams
}

// Finds the runs of two or more notes that have the same beat.
fn runs(beats: [Size?]) -> List<Beam> {
  claim are_in_order(result)
  claim every beam in result { is_run(beats, beam) }
  claim every at in 0..beats.size - 1 {
    if beats[at] is not none and beats[at] == beats[at + 1] { joins_next(result, at) }
  }

  var beams = List<Beam>(), first = 0
  while first < beats.size {
    invariant every at in 0..min(first, beats.size - 1) {
      if beats[at] is not none and beats[at] == beats[at + 1] { joins_next(beams, at) }
    }

    var last = first
    while last + 1 < beats.size and beats[last + 1] == beats[first] { last += 1 }

    if first < last and beats[first] is not none { beams.push(Beam { first, last }) }
    first = last + 1
  }

  beams
}

spec fn is_run(beats: [Size?], beam: Beam) -> Bool {
  beam.last < beats.size
    and beats[beam.first] is not none
    and every at in beam.first..=beam.last { beats[at] == beats[beam.first] }
}
