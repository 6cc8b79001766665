// Writes a bar as it was given, with square brackets around each beam group.
import ./beams { Beam }
import ./piece { Note }

pub fn with_beams(notes: [Note], beams: [Beam]) -> Text {
  var words = notes.map(note => note.token.text)
  for beam in beams {
    words[beam.first].insert(0, "[")
    words[beam.last].add("]")
  }

  words.join(" ")
}
