// Rewrites a whole piece with its notes and rests respelled.
import ./parser
import ./piece { Bar, Note }
import ./report
import ./rules
import ./shape { Shape }
import ./source { Problem, Replacement, Source }
import ./spelling { Spelling }
import ./timeline { Timeline }
import ./wording

// `piece` is bytes, since a comment may be in any encoding. It's empty if the piece can't be
// parsed.
pub data Respelled { piece: List<u8> = [], problems: List<Problem> }

// `source` has to be made from `bytes`.
pub fn respell(source: Source, bytes: [u8]) -> Respelled {
  spec parsed = parser.parse(source.tokens())
  claim if parsed fails problem { result.problems == [problem] and result.piece.size == 0 }
  claim if parsed succeeds {
    any made: AllChanges {
      made.by_bar.size == parsed.size
        and (every at, changes in made.by_bar { changes.are_right_for(parsed[at]) })
        and result.problems == made.by_bar.flat_map(changes => changes.problems)
        and any all: List<Replacement> {
          all == made.by_bar.flat_map(changes => changes.replacements)
            and result.piece == source.replace_tokens(bytes, all)
        }
    }
  }

  // A piece that fails the check never passes here.
  claim if result.problems.is_empty() { report.is_right(source) }

  bars = parser.parse(source.tokens()) catch problem { return Respelled { problems: [problem] } }

  var replacements = List<Replacement>(), problems = List<Problem>()

  // These are the index and the spellings of the bar that a "%" would repeat.
  var typed = 0, spellings: List<Spelling>? = none
  spec var by_bar: [Changes] = []
  for index, bar in bars {
    invariant by_bar.size == index and every at, done in by_bar { done.are_right_for(bars[at]) }
    invariant problems == by_bar.flat_map(done => done.problems)
    invariant replacements == by_bar.flat_map(done => done.replacements)
    invariant if problems.is_empty() {
      every done in bars[..index] { rules.passes(done) }
    }

    changes = changes_to(bar, bars[typed], spellings)
    spec by_bar += [changes]
    replacements.append(take changes.replacements)
    problems.append(take changes.problems)
    if bar.repeat_sign is none {
      typed = index
      spellings = take changes.spellings
    }
  }

  Respelled { piece: source.replace_tokens(bytes, replacements), problems }
}

// Only a typed bar that passes has spellings.
data Changes {
  spellings: List<Spelling>? = none,
  replacements: List<Replacement> = [],
  problems: List<Problem> = [],
}

spec data AllChanges { by_bar: [Changes] }

// A bar that doesn't pass is only reported, and a repeat that does is left alone. In any other,
// each note has a spelling that suits it, and is replaced or reported, in order, as that says.
spec fn Changes.are_right_for(self, bar: Bar) -> Bool {
  if not rules.passes(bar) {
    return @replacements.size == 0 and @problems.size == 1 and wording.explains(@problems[0], bar)
  }

  if bar.repeat_sign is not none { return @replacements.size == 0 and @problems.size == 0 }

  any spellings: List<Spelling> {
    spellings.size == bar.notes.size
      and (every at, spelled in spellings { spelled.suits(bar, at) })
      and @follow(spellings, bar, bar.notes.size)
  }
}

// Says whether these are the changes for the bar's first `count` spellings.
spec fn Changes.follow(self, spellings: [Spelling], bar: Bar, count: Int) -> Bool {
  require 0 <= count <= spellings.size == bar.notes.size

  replaced = range_list(0, count).filter(at => spellings[at] is :shapes(_))
  reported = range_list(0, count).filter(at => spellings[at] is :impossible)
  @replacements.size == replaced.size
    and @problems.size == reported.size
    and (every index, at in replaced {
      spellings[at] is :shapes(shapes) and replaces(@replacements[index], bar.notes[at], shapes)
    })
    and every index, at in reported {
      wording.says_it_cannot_be_respelled(@problems[index], bar, at)
    }
}

spec fn replaces(replacement: Replacement, note: Note, shapes: [Shape]) -> Bool {
  replacement.at == note.token and replacement.text == words(note, shapes)
}

// If the bar is a "%", then `typed` is the one that it repeats, and `repeated` is how that's
// spelled.
fn changes_to(bar: Bar, typed: Bar, repeated: List<Spelling>?) -> Changes {
  proved require spelling.only_tuplets_scale(bar)
  claim result.are_right_for(bar)

  timeline = Timeline(bar)
  if report.fill_problem(bar, timeline) is some(problem) { return Changes { problems: [problem] } }

  // A repeat's notes are replaced or reported just once, for the bar in which they were typed.
  if bar.repeat_sign is some(sign) {
    if repeated is some(printed) and spelling.hide_a_beat(printed, typed, bar) {
      message = "bar {bar.number}: this repeat hides a beat, so write it out"
      return Changes { problems: [Problem { at: sign, message }] }
    }

    return Changes {}
  }

  var changes = Changes {}
  spellings = spelling.of_bar(bar, timeline)
  for at, spelled in spellings {
    invariant changes.follow(spellings, bar, at)

    note = bar.notes[at]
    match spelled {
      :shapes(shapes) =>
        changes.replacements.push(Replacement { at: note.token, text: words(note, shapes) })
      :whole_bar_rest => {}
      :impossible => {
        kind = if note.is_rest { "rest" } else { "note" }
        message = "bar {bar.number}: this {kind} can't be respelled"
        changes.problems.push(Problem { at: note.token, message })
      }
    }
  }

  changes.spellings = spellings
  changes
}

// A tie that the note already has is a token of its own, so it comes to follow the last shape.
fn words(note: Note, shapes: [Shape]) -> Text {
  if note.is_rest {
    shapes.map(each_shape => "r{each_shape}").join(" ")
  } else {
    shapes.map(each_shape => "{each_shape}").join("~ ")
  }
}
