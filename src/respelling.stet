// Rewrites a whole piece with its notes and rests respelled.
import ./parser
import ./piece { Bar, Note, typed_at }
import ./report
import ./rules
import ./shape { Shape }
import ./source { Problem, Replacement, Source }
import ./spelling { Spelling }
import ./timeline { Timeline }
import ./wording

// `piece` is bytes, since a comment needn't be UTF-8. It's empty if the piece can't be parsed.
pub data Respelled { piece: List<u8> = [], problems: List<Problem> }

// `source` has to be made from `bytes`.
pub fn respell(source: Source, bytes: [u8]) -> Respelled {
  spec parsed = parser.parse(source.tokens())
  claim if parsed fails problem { result.problems == [problem] and result.piece.size == 0 }
  claim if parsed succeeds {
    any made: AllChanges {
      made.by_bar.size == parsed.size
        and are_right(made.by_bar, parsed)
        and (if result.problems.is_empty() { no_beat_is_hidden(made.by_bar, parsed) })
        and result.problems == made.by_bar.flat_map(changes => changes.problems)
        and any all: List<Replacement> {
          all == made.by_bar.flat_map(changes => changes.replacements)
            and result.piece == source.replace_tokens(bytes, all)
        }
    }
  }

  // A piece that fails the check never passes here.
  claim if result.problems.is_empty() { report.is_right(source) }

  bars = parser.parse(source.tokens()) catch problem { return Respelled { problems: [problem] } }

  var replacements = List<Replacement>(), problems = List<Problem>()

  // These are the index and the spellings of the bar that a "%" would repeat.
  var typed = 0, spellings: List<Spelling>? = none
  spec var by_bar: [Changes] = []
  for index, bar in bars {
    invariant by_bar.size == index and are_right(by_bar, bars)
    invariant if index == 0 {
      typed == 0 and spellings is none
    } else {
      typed == typed_at(bars, index - 1)
        and spellings == by_bar[typed].spellings
        and bars[typed].notes == bars[index - 1].notes
    }

    invariant if spellings is some(printed) { spelling.all_suit(printed, bars[typed]) }
    invariant problems == by_bar.flat_map(done => done.problems)
    invariant replacements == by_bar.flat_map(done => done.replacements)
    invariant if problems.is_empty() {
      every done in bars[..index] { rules.passes(done) }
    }

    changes = changes_to(bar, bars[typed], spellings)
    spec by_bar += [changes]
    replacements.append(take changes.replacements)
    problems.append(take changes.problems)
    if bar.repeat_sign is none {
      typed = index
      spellings = take changes.spellings
    }
  }

  prove if problems.is_empty() { no_beat_is_hidden(by_bar, bars) } by {
    unreported_bars_sit_well(by_bar, bars)
  }

  Respelled { piece: source.replace_tokens(bytes, replacements), problems }
}

// Only a typed bar that passes has spellings.
data Changes {
  spellings: List<Spelling>? = none,
  replacements: List<Replacement> = [],
  problems: List<Problem> = [],
}

spec data AllChanges { by_bar: [Changes] }

// Says whether these are the changes for the piece's first bars.
spec fn are_right(by_bar: [Changes], bars: [Bar]) -> Bool {
  by_bar.size <= bars.size and every at, changes in by_bar {
    changes.are_right_for(bars[at], by_bar[typed_at(bars, at)].spellings)
  }
}

// `printed` is how the bar's notes are spelled where they were typed.
//
// A bar that doesn't pass is only reported. A repeat that does is left alone, and is reported just
// when it hides a beat. In any other, each note has a spelling that suits it, and is replaced or
// reported, in order, as that says.
spec fn Changes.are_right_for(self, bar: Bar, printed: List<Spelling>?) -> Bool {
  if not rules.passes(bar) {
    return @spellings is none
      and @replacements.size == 0
      and @problems.size == 1
      and wording.explains(@problems[0], bar)
  }

  if bar.repeat_sign is not none {
    if @replacements.size > 0 { return false }
    if printed is some(spellings) and not spelling.all_show_the_beats(spellings, bar) {
      return @problems.size == 1 and wording.says_it_hides_a_beat(@problems[0], bar)
    }

    return @problems.size == 0
  }

  @spellings is some(spellings)
    and spelling.all_suit(spellings, bar)
    and @follow(spellings, bar, bar.notes.size)
}

// Says whether every note and rest outside a tuplet sits well, in each bar that plays it.
spec fn no_beat_is_hidden(by_bar: [Changes], bars: [Bar]) -> Bool {
  by_bar.size == bars.size and every at, bar in bars {
    by_bar[typed_at(bars, at)].spellings is some(printed)
      and (every spelled in printed { spelled is not :impossible })
      and spelling.all_show_the_beats(printed, bar)
  }
}

proof fn unreported_bars_sit_well(by_bar: [Changes], bars: [Bar]) {
  require by_bar.size == bars.size, are_right(by_bar, bars), piece.repeats_are_exact(bars)
  require every changes in by_bar { changes.problems.size == 0 }
  claim no_beat_is_hidden(by_bar, bars)

  prove every at, bar in bars {
    if bar.repeat_sign is none {
      by_bar[at].spellings is some(printed)
        and (every spelled in printed { spelled is not :impossible })
        and spelling.all_show_the_beats(printed, bar)
    }
  } by {
    if bar.repeat_sign is none and by_bar[at].spellings is some(printed) {
      spelling.suiting_shows_the_beats(printed, bar)
    }
  }
}

// Says whether these are the changes for the bar's first `count` spellings.
spec fn Changes.follow(self, spellings: [Spelling], bar: Bar, count: Int) -> Bool {
  require 0 <= count <= spellings.size == bar.notes.size

  replaced = range_list(0, count).filter(at => spellings[at] is :shapes(_))
  reported = range_list(0, count).filter(at => spellings[at] is :impossible)
  @replacements.size == replaced.size
    and @problems.size == reported.size
    and (every index, at in replaced {
      spellings[at] is :shapes(shapes) and replaces(@replacements[index], bar.notes[at], shapes)
    })
    and every index, at in reported {
      wording.says_it_cannot_be_respelled(@problems[index], bar, at)
    }
}

spec fn replaces(replacement: Replacement, note: Note, shapes: [Shape]) -> Bool {
  replacement.at == note.token and replacement.text == words(note, shapes)
}

// If the bar is a "%", then `typed` is the one that it repeats, and `repeated` is how that's
// spelled.
fn changes_to(bar: Bar, typed: Bar, repeated: List<Spelling>?) -> Changes {
  proved require spelling.only_tuplets_scale(bar)
  proved require if repeated is some(printed) { spelling.all_suit(printed, typed) }
  proved require if bar.repeat_sign is not none { bar.notes == typed.notes and bar.mark is none }
  claim result.are_right_for(bar, repeated)

  timeline = Timeline(bar)
  if report.fill_problem(bar, timeline) is some(problem) { return Changes { problems: [problem] } }

  // A repeat's notes are replaced or reported just once, for the bar in which they were typed.
  if bar.repeat_sign is some(sign) {
    if repeated is some(printed) and spelling.hide_a_beat(printed, typed, bar) {
      message = "bar {bar.number}: this repeat hides a beat, so write it out"
      return Changes { problems: [Problem { at: sign, message }] }
    }

    return Changes {}
  }

  var changes = Changes {}
  spellings = spelling.of_bar(bar, timeline)
  for at, spelled in spellings {
    invariant changes.follow(spellings, bar, at)

    note = bar.notes[at]
    match spelled {
      :shapes(shapes) =>
        changes.replacements.push(Replacement { at: note.token, text: words(note, shapes) })
      :whole_bar_rest => {}
      :impossible => {
        kind = if note.is_rest { "rest" } else { "note" }
        message = "bar {bar.number}: this {kind} can't be respelled"
        changes.problems.push(Problem { at: note.token, message })
      }
    }
  }

  changes.spellings = spellings
  changes
}

// A tie that the note already has is a token of its own, so it comes to follow the last shape.
fn words(note: Note, shapes: [Shape]) -> Text {
  if note.is_rest {
    shapes.map(each_shape => "r{each_shape}").join(" ")
  } else {
    shapes.map(each_shape => "{each_shape}").join("~ ")
  }
}
