// Joins tied notes into sounds. Ties change neither how a bar is filled nor how it's beamed.
import ./fraction { Fraction }
import ./piece { Bar, Note, durations_of, ends_with_tie, notes_of }
import ./rational

// A sound of two or more tied notes. `last_bar` is the number of the bar that it ends in.
pub data Sound { notes: List<Text>, length: Fraction, last_bar: Int, span: ProofOnly<Span> }

// Where a sound's first and last notes are, among all those of the piece.
pub spec data Span { first: Int, last: Int }

// Says whether this is a whole chain of tied notes, and lasts as long as all of them.
spec fn Sound.is_chain_in(self, notes: [Note]) -> Bool {
  Span { first, last } = @span
  0 <= first < last < notes.size
    and not ends_with_tie(notes[..first])
    and (every at in first..last { notes[at].is_tied })
    and not notes[last].is_tied
    and @notes == notes[first..=last].map(note => note.token.text)
    and rational.sum(durations_of(notes[first..=last])).equals(@length.value())
}

// Says whether the piece's note at this position is in the bar that has this index.
spec fn is_in_bar(bars: [Bar], index: Int, at: Int) -> Bool {
  0 <= index < bars.size and notes_of(bars[..index]).size <= at < notes_of(bars[..=index]).size
}

spec fn Sound.begins_in(self, bars: [Bar], index: Int) -> Bool {
  @is_chain_in(notes_of(bars)) and is_in_bar(bars, index, @span.first) and any end in 0..bars.size {
    is_in_bar(bars, end, @span.last) and @last_bar == bars[end].number
  }
}

spec fn are_in_order(sounds: [Sound]) -> Bool {
  every at in 1..sounds.size { sounds[at - 1].span.last < sounds[at].span.first }
}

spec fn joins_next(sounds: [List<Sound>], at: Int) -> Bool {
  any listed in sounds {
    any sound in listed { sound.span.first <= at < sound.span.last }
  }
}

// Returns the tied sounds that begin in each bar.
pub fn sounds_by_bar(bars: [Bar]) -> List<List<Sound>> {
  claim result.size == bars.size

  // Each sound is a whole chain of ties, and is listed once, under the bar that it begins in.
  claim every index, listed in result {
    are_in_order(listed) and every sound in listed { sound.begins_in(bars, index) }
  }

  // No tie is left out. The parser refuses a piece that ends with one.
  spec all = notes_of(bars)
  claim if not ends_with_tie(all) {
    every at, note in all {
      if note.is_tied { joins_next(result, at) }
    }
  }

  var sounds = List.filled(bars.size, List<Sound>()), chain = Chain {}
  for index, bar in bars {
    spec done = notes_of(bars[..index]).size

    invariant chain.leads_up_to(bars, done) and are_listed(sounds, bars, done - chain.notes.size)

    prove all == notes_of(bars[..index]) + bar.notes + notes_of(bars[index + 1..])
    for count, note in bar.notes {
      spec at = done + count

      invariant chain.leads_up_to(bars, at) and are_listed(sounds, bars, at - chain.notes.size)

      prove all[at] == note and is_in_bar(bars, index, at)
      if chain.notes.is_empty() { chain.first_bar = index }
      chain.notes.push(note.token.text)
      chain.durations.push(note.duration())
      if note.is_tied { continue }

      if chain.notes.size > 1 {
        spec first = at + 1 - chain.notes.size
        sound = Sound {
          notes: chain.notes,
          length: fraction.sum(chain.durations),
          last_bar: bar.number,
          span: proof_only(Span { first, last: at }),
        }

        prove fraction.values(chain.durations) == durations_of(all[first..=at])
        prove sound.begins_in(bars, chain.first_bar)
        sounds[chain.first_bar].push(sound)
      }

      chain.notes.clear()
      chain.durations.clear()
    }
  }

  sounds
}

// The notes so far of a sound that hasn't ended yet.
type Chain { notes: List<Text> = [], durations: List<Fraction> = [], first_bar: Size = 0 }

// Says whether this has all the notes that are tied, one to the next, up to the one at `next`.
spec fn Chain.leads_up_to(self, bars: [Bar], next: Int) -> Bool {
  all = notes_of(bars)
  first = next - @notes.size
  0 <= first <= next <= all.size
    and not ends_with_tie(all[..first])
    and (every at in first..next { all[at].is_tied })
    and @notes == all[first..next].map(note => note.token.text)
    and fraction.values(@durations) == durations_of(all[first..next])
    and (first == next or is_in_bar(bars, @first_bar, first))
}

// Says whether these are the sounds of the piece's first `count` notes.
spec fn are_listed(sounds: [List<Sound>], bars: [Bar], count: Int) -> Bool {
  sounds.size == bars.size
    and (every index, listed in sounds {
      are_in_order(listed)
        and every sound in listed { sound.begins_in(bars, index) and sound.span.last < count }
    })
    and every at, note in notes_of(bars) {
      if at < count and note.is_tied { joins_next(sounds, at) }
    }
}
