// Writes a bar as it was given, with square brackets around each beam group.
import ./beams { Beam }
import ./piece { Note }

pub fn with_beams(notes: [Note], beams: [Beam]) -> Text {
  var before = notes.map(note => note.opens.map(ratio => "{ratio}("))
  var after = notes.map(note => ")".repeat(note.closes))
  for beam in beams {
    // The brackets go inside the tuplets that hold the whole beam, and outside the others.
    around = tuplets_around(notes, beam)
    first = notes[beam.first]
    last = notes[beam.last]
    already_open = first.depth - first.opens.size
    before[beam.first].insert(max(around - already_open, 0), "[")
    after[beam.last].insert(min(last.depth - around, last.closes), "]")
  }

  var words = List<Text>()
  for at, note in notes {
    tie = if note.is_tied { "~" } else { "" }
    words.push(before[at].join("") + note.token.text + tie + after[at])
  }

  words.join(" ")
}

// Counts the tuplets that stay open from the beam's first note to its last.
fn tuplets_around(notes: [Note], beam: Beam) -> Int {
  notes[beam.first..beam.last].map(note => note.depth - note.closes).min() else never
}
