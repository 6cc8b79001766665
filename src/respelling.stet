// Rewrites a whole piece with its notes and rests respelled.
import ./parser
import ./piece { Bar, Note }
import ./report
import ./shape { Shape }
import ./source { Problem, Replacement, Source }
import ./spelling
import ./timeline { Timeline }

// `piece` is bytes, since a comment may be in any encoding. It's empty if the piece can't be
// parsed.
pub data Respelled { piece: List<u8> = [], problems: List<Problem> }

// `source` has to be made from `bytes`.
pub fn respell(source: Source, bytes: [u8]) -> Respelled {
  bars = parser.parse(source.tokens()) catch problem { return Respelled { problems: [problem] } }

  var replacements = List<Replacement>(), problems = List<Problem>()
  for bar in bars {
    changes = changes_to(bar)
    replacements.append(take changes.replacements)
    problems.append(take changes.problems)
  }

  Respelled { piece: source.replace_tokens(bytes, replacements), problems }
}

data Changes { replacements: List<Replacement> = [], problems: List<Problem> = [] }

fn changes_to(bar: Bar) -> Changes {
  proved require spelling.only_tuplets_scale(bar)

  timeline = Timeline(bar)
  if report.fill_problem(bar, timeline) is some(problem) { return Changes { problems: [problem] } }

  var changes = Changes {}
  for at, spelled in spelling.of_bar(bar, timeline) {
    note = bar.notes[at]
    match spelled {
      :shapes(shapes) =>
        changes.replacements.push(Replacement { at: note.token, text: words(note, shapes) })
      :whole_bar_rest => {}
      :impossible => {
        kind = if note.is_rest { "rest" } else { "note" }
        message = "bar {bar.number}: this {kind} can't be respelled"
        changes.problems.push(Problem { at: note.token, message })
      }
    }
  }

  changes
}

// A tie that the note already has is a token of its own, so it comes to follow the last shape.
fn words(note: Note, shapes: [Shape]) -> Text {
  if note.is_rest {
    shapes.map(each_shape => "r{each_shape}").join(" ")
  } else {
    shapes.map(each_shape => "{each_shape}").join("~ ")
  }
}
