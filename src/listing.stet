// Writes a bar as it was given, with square brackets around each beam group.
import ./beams { Beam, are_in_order, joins_next }
import ./piece { Bar, Note }
import ./rules { is_beamed_to_next }

// Says whether this is the bar's notes as they're written, with a "[" at each one where the rules
// begin a beam, a "]" at each one where they end one, and nothing else.
pub spec fn shows_bar(text: [u8], bar: Bar) -> Bool {
  any words: List<Text> {
    text == words.join(" ")
      and words.size == bar.notes.size
      and every at, word in words { shows_note_of(word, bar, at) }
  }
}

spec fn shows_note_of(word: [u8], bar: Bar, at: Int) -> Bool {
  require 0 <= at < bar.notes.size

  to_previous = is_beamed_to_next(bar, at - 1)
  to_next = is_beamed_to_next(bar, at)
  shows_note(word, bar.notes[at], to_next and not to_previous, to_previous and not to_next)
}

// This lets a bracket stand anywhere among the note's tuplet marks.
spec fn shows_note(word: [u8], note: Note, begins_beam: Bool, ends_beam: Bool) -> Bool {
  any outside in 0..=note.opens.size {
    any inside in 0..=note.closes {
      word == start_of(note, begins_beam, outside) + end_of(note, ends_beam, inside)
    }
  }
}

spec fn start_of(note: Note, begins_beam: Bool, outside: Int) -> [u8] {
  require 0 <= outside <= note.opens.size

  bracket = if begins_beam { "[" } else { "" }
  opening(note.opens[..outside]) + bracket + opening(note.opens[outside..]) + note.token.text
}

spec fn opening(ratios: [Text]) -> [u8] { ratios.flat_map(ratio => "{ratio}(".bytes) }

spec fn end_of(note: Note, ends_beam: Bool, inside: Int) -> [u8] {
  tie = if note.is_tied { "~" } else { "" }
  bracket = if ends_beam { "]" } else { "" }
  tie + ")".repeat(inside) + bracket + ")".repeat(note.closes - inside)
}

pub fn with_beams(bar: Bar, found: [Beam]) -> Text {
  proved require beams.are_right_for(found, bar)
  claim shows_bar(result, bar)

  var begins = List<Size?>.filled(bar.notes.size, none)
  var ends = List<Size?>.filled(bar.notes.size, none)
  for index, beam in found {
    invariant every at in 0..bar.notes.size {
      (begins[at] is not none) == (any done in found[..index] { done.first == at })
        and (ends[at] is not none) == (any done in found[..index] { done.last == at })
    }

    // The brackets go inside the tuplets that hold the whole beam, and outside the others.
    around = depth_of_beam(bar.notes, beam)
    first = bar.notes[beam.first]
    last = bar.notes[beam.last]
    already_open = first.depth - first.opens.size
    begins[beam.first] = max(around - already_open, 0)
    ends[beam.last] = min(last.depth - around, last.closes)
  }

  var words = List<Text>()
  for at, note in bar.notes {
    invariant words.size == at and every done, word in words { shows_note_of(word, bar, done) }

    proof beams_begin_and_end(found, at)
    words.push(write_note(note, begins[at], ends[at]))
  }

  words.join(" ")
}

proof fn beams_begin_and_end(found: [Beam], at: Int) {
  require are_in_order(found)
  claim (any beam in found { beam.first == at })
    == (joins_next(found, at) and not joins_next(found, at - 1))
  claim (any beam in found { beam.last == at })
    == (joins_next(found, at - 1) and not joins_next(found, at))
}

// Writes a note. `begins` and `ends` say how many of its tuplet marks come before each bracket.
fn write_note(note: Note, begins: Size?, ends: Size?) -> Text {
  require (ends else 0) <= note.closes
  claim shows_note(result, note, begins is not none, ends is not none)

  outside = begins else 0
  inside = ends else 0
  var word = ""
  write_ratios(edit word, note.opens[..outside])
  if begins is not none { word.add("[") }
  write_ratios(edit word, note.opens[outside..])
  word.add(note.token.text)
  if note.is_tied { word.add("~") }
  word.add(")".repeat(inside))
  if ends is not none { word.add("]") }
  word.add(")".repeat(note.closes - inside))
  word
}

fn write_ratios(edit word: Text, ratios: [Text]) {
  claim word == old word + opening(ratios)

  for ratio in ratios { word.add("{ratio}(") }
}

// Counts the tuplets that stay open from the beam's first note to its last.
fn depth_of_beam(notes: [Note], beam: Beam) -> Int {
  notes[beam.first..beam.last].map(note => note.depth - note.closes).min() else never
}
