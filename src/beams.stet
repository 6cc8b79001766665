// Groups a bar's notes under beams.
import ./piece { Note }
import ./timeline { Timeline, total }

// A beam covers the notes from `first` to `last`. One note by itself has a flag, and no beam.
pub data Beam { first: Size, last: Size } where first < last

spec fn joins_next(beams: [Beam], at: Int) -> Bool {
  any beam in beams { beam.first <= at < beam.last }
}

spec fn are_in_order(beams: [Beam]) -> Bool {
  every at in 1..beams.size { beams[at - 1].last < beams[at].first }
}

pub fn find(notes: [Note], timeline: Timeline) -> List<Beam> {
  require notes.size == timeline.notes.size
  claim are_in_order(result)

  // A beam covers only short notes, and they share a beat.
  claim every beam in result {
    beam.last < notes.size and every at in beam.first..=beam.last { notes[at].can_be_beamed() }
  }

  claim every beam in result {
    any beat in 0..timeline.beats.size { timeline.lie_in(beam.first, beam.last, beat) }
  }

  // Short neighbors that share a beat are always under one beam.
  claim every at in 0..notes.size - 1 {
    every beat in 0..timeline.beats.size {
      if notes[at].can_be_beamed()
          and notes[at + 1].can_be_beamed()
          and timeline.lie_in(at, at + 1, beat) {
        joins_next(result, at)
      }
    }
  }

  // No beat boundary falls between the start of a beam's first note and the end of its last.
  claim every beam in result {
    every count in 0..=timeline.beats.size {
      total(timeline.beats[..count]) <= timeline.time_after(beam.first)
        or total(timeline.beats[..count]) >= timeline.time_after(beam.last + 1)
    }
  }

  var beats = timeline.beat_of_each_note()
  for at, note in notes {
    if not note.can_be_beamed() { beats[at] = none }
  }

  beams = runs(beats)
  prove every beam in beams {
    beats[beam.first] is some(beat)
      and beats[beam.last] == some(beat)
      and timeline.lie_in(beam.first, beam.last, beat)
  }

  beams
}

// Finds the runs of two or more notes that have the same beat.
fn runs(beats: [Size?]) -> List<Beam> {
  claim are_in_order(result)
  claim every beam in result { is_run(beats, beam) }
  claim every at in 0..beats.size - 1 {
    if beats[at] is not none and beats[at] == beats[at + 1] { joins_next(result, at) }
  }

  var beams = List<Beam>(), first = 0
  while first < beats.size {
    invariant every at in 0..min(first, beats.size - 1) {
      if beats[at] is not none and beats[at] == beats[at + 1] { joins_next(beams, at) }
    }

    var last = first
    while last + 1 < beats.size and beats[last + 1] == beats[first] { last += 1 }

    if first < last and beats[first] is not none { beams.push(Beam { first, last }) }
    first = last + 1
  }

  beams
}

spec fn is_run(beats: [Size?], beam: Beam) -> Bool {
  beam.last < beats.size
    and beats[beam.first] is not none
    and every at in beam.first..=beam.last { beats[at] == beats[beam.first] }
}
