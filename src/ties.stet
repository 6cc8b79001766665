// Joins tied notes into sounds. Ties change neither how a bar is filled nor how it's beamed.
import ./fraction { Fraction }
import ./piece { Bar }

// A sound of two or more tied notes. `last_bar` is the number of the bar that it ends in.
pub data Sound { notes: List<Text>, length: Fraction, last_bar: Int }

// Returns the tied sounds that begin in each bar.
pub fn sounds_by_bar(bars: [Bar]) -> List<List<Sound>> {
  var sounds = List.filled(bars.size, List<Sound>())
  var notes = List<Text>(), durations = List<Fraction>(), first_bar = 0
  for index, bar in bars {
    for note in bar.notes {
      if notes.is_empty() { first_bar = index }
      notes.push(note.token.text)
      durations.push(note.duration())
      if note.is_tied { continue }

      if notes.size > 1 {
        length = fraction.sum(durations)
        sounds[first_bar].push(Sound { notes, length, last_bar: bar.number })
      }

      notes.clear()
      durations.clear()
    }
  }

  sounds
}
