// Rewrites a whole piece with its notes and rests respelled.
part proofs/respelling

import ./parser
import ./piece { Bar, Note, typed_at }
import ./report
import ./rules
import ./shape { Shape }
import ./source { Problem, Replacement, Source, Token }
import ./spelling { Spelling }
import ./timeline { Timeline }
import ./wording

// `piece` is bytes, since a comment needn't be UTF-8. It's empty if the piece can't be parsed.
pub data Respelled { piece: List<u8> = [], problems: List<Problem> }

// A typed bar, and what's printed for each of its notes and rests.
type SpelledBar { bar: Bar, spellings: List<Spelling> }
  claim spelling.all_suit(@spellings, @bar)

// What respelling does with one bar. Only a typed bar that passes is `spelled`.
data Changes {
  spelled: SpelledBar? = none,
  replacements: List<Replacement> = [],
  problems: List<Problem> = [],
}

pub fn respell(source: Source) -> Respelled {
  spec parsed = parser.parse(source.tokens())
  claim if parsed fails problem { result.problems == [problem] and result.piece.size == 0 }
  claim if parsed succeeds {
    any made: [Changes] {
      made.size == parsed.size
        and are_right(made, parsed)
        and (if result.problems.is_empty() { no_beat_is_hidden(made, parsed) })
        and result.problems == made.flat_map(changes => changes.problems)
        and any all: List<Replacement> {
          all == made.flat_map(changes => changes.replacements)
            and result.piece == source.replace_tokens(all)
        }
    }
  }

  // A piece that fails the check never passes here.
  claim if result.problems.is_empty() { report.is_right(source) }

  bars = parser.parse(source.tokens()) catch problem { return Respelled { problems: [problem] } }

  var replacements = List<Replacement>(), problems = List<Problem>()

  // This is the bar that a "%" would repeat, unless that one is filled wrongly.
  var typed: SpelledBar? = none
  spec var by_bar: [Changes] = []
  for index, bar in bars {
    invariant by_bar.size == index and are_right(by_bar, bars)
    invariant if index > 0 { typed == by_bar[typed_at(bars, index - 1)].spelled }
    invariant if typed is some(spelled) { index > 0 and spelled.bar.notes == bars[index - 1].notes }
    invariant problems == by_bar.flat_map(done => done.problems)
    invariant replacements == by_bar.flat_map(done => done.replacements)
    invariant if problems.is_empty() {
      every done in bars[..index] { rules.passes(done) }
    }

    timeline = Timeline(bar)
    changes = if report.fill_problem(bar, timeline) is some(problem) {
      Changes { problems: [problem] }
    } else if bar.repeat_sign is some(sign) {
      judge_repeat(bar, sign, typed)
    } else {
      respell_notes(bar, timeline)
    }

    spec by_bar += [changes]
    replacements.append(take changes.replacements)
    problems.append(take changes.problems)
    if bar.repeat_sign is none { typed = take changes.spelled }
  }

  prove if problems.is_empty() { no_beat_is_hidden(by_bar, bars) } by {
    unreported_bars_sit_well(by_bar, bars)
  }

  Respelled { piece: source.replace_tokens(replacements), problems }
}

// A repeat's notes are replaced or reported just once, for the bar in which they were typed. So all
// that's left to ask is whether it hides a beat.
fn judge_repeat(repeat: Bar, sign: Token, typed: SpelledBar?) -> Changes {
  proved require rules.passes(repeat), spelling.only_tuplets_scale(repeat)
  proved require repeat.repeat_sign == some(sign), repeat.mark is none
  proved require if typed is some(spelled) { spelled.bar.notes == repeat.notes }
  claim result.are_right_for(repeat, typed)

  if typed is some(spelled) and spelling.hide_a_beat(spelled.spellings, spelled.bar, repeat) {
    message = "bar {repeat.number}: this repeat hides a beat, so write it out"
    return Changes { problems: [Problem { at: sign, message }] }
  }

  Changes {}
}

fn respell_notes(bar: Bar, timeline: Timeline) -> Changes {
  proved require timeline.counts(bar), rules.passes(bar), spelling.only_tuplets_scale(bar)
  claim result.respell_each_note_of(bar)

  var changes = Changes {}
  spellings = spelling.of_bar(bar, timeline)
  for at, note in bar.notes {
    invariant changes.follow(spellings, bar, at)

    match spellings[at] {
      :shapes(shapes) =>
        changes.replacements.push(Replacement { at: note.token, text: words(note, shapes) })
      :whole_bar_rest => {}
      :impossible => {
        kind = if note.is_rest { "rest" } else { "note" }
        message = "bar {bar.number}: this {kind} can't be respelled"
        changes.problems.push(Problem { at: note.token, message })
      }
    }
  }

  changes.spelled = SpelledBar { bar, spellings }
  changes
}

// A tie that the note already has is a token of its own, so it comes to follow the last shape.
fn words(note: Note, shapes: [Shape]) -> Text {
  if note.is_rest {
    shapes.map(each_shape => "r{each_shape}").join(" ")
  } else {
    shapes.map(each_shape => "{each_shape}").join("~ ")
  }
}

// The rest of this file defines the terms of the claims above.

// Says whether these are the changes for the piece's first bars.
spec fn are_right(by_bar: [Changes], bars: [Bar]) -> Bool {
  by_bar.size <= bars.size and every at, changes in by_bar {
    changes.are_right_for(bars[at], by_bar[typed_at(bars, at)].spelled)
  }
}

// A bar that doesn't pass is only reported. A repeat that does is left alone, and is reported just
// when what's printed for its `typed` bar hides a beat. Any other bar is respelled.
spec fn Changes.are_right_for(self, bar: Bar, typed: SpelledBar?) -> Bool {
  if not rules.passes(bar) {
    return @spelled is none
      and @replacements.size == 0
      and @problems.size == 1
      and wording.explains(@problems[0], bar)
  }

  if bar.repeat_sign is not none {
    if @replacements.size > 0 { return false }
    if typed is some(spelled) and not spelling.all_show_the_beats(spelled.spellings, bar) {
      return @problems.size == 1 and wording.says_it_hides_a_beat(@problems[0], bar)
    }

    return @problems.size == 0
  }

  @respell_each_note_of(bar)
}

// Each note has a spelling that suits it, and is replaced or reported, in order, as that says.
spec fn Changes.respell_each_note_of(self, bar: Bar) -> Bool {
  @spelled is some(spelled)
    and spelled.bar == bar
    and spelling.all_suit(spelled.spellings, bar)
    and @follow(spelled.spellings, bar, bar.notes.size)
}

// Says whether these are the changes for the bar's first `count` spellings.
spec fn Changes.follow(self, spellings: [Spelling], bar: Bar, count: Int) -> Bool {
  require 0 <= count <= spellings.size == bar.notes.size

  replaced = range_list(0, count).filter(at => spellings[at] is :shapes(_))
  reported = range_list(0, count).filter(at => spellings[at] is :impossible)
  @replacements.size == replaced.size
    and @problems.size == reported.size
    and (every index, at in replaced {
      spellings[at] is :shapes(shapes) and replaces(@replacements[index], bar.notes[at], shapes)
    })
    and every index, at in reported {
      wording.says_it_cannot_be_respelled(@problems[index], bar, at)
    }
}

spec fn replaces(replacement: Replacement, note: Note, shapes: [Shape]) -> Bool {
  replacement.at == note.token and replacement.text == words(note, shapes)
}

// Says whether every note and rest outside a tuplet sits well, in each bar that plays it.
spec fn no_beat_is_hidden(by_bar: [Changes], bars: [Bar]) -> Bool {
  by_bar.size == bars.size and every at, bar in bars { by_bar[typed_at(bars, at)].sit_well_in(bar) }
}

// Says whether all of a typed bar could be respelled, and shows the beats of this bar.
spec fn Changes.sit_well_in(self, bar: Bar) -> Bool {
  @spelled is some(spelled)
    and (every chosen in spelled.spellings { chosen is not :impossible })
    and spelling.all_show_the_beats(spelled.spellings, bar)
}
