// Checks a whole piece, and words the result.
import ./beams
import ./listing
import ./parser
import ./piece { Bar }
import ./rules
import ./source { Problem, Source }
import ./ties { Sound }
import ./timeline { Timeline }
import ./wording { Entry, are_reported, explains, is_title, lists, shows_sound }

// `listing` has a line for each bar and each tied sound. It's empty if the piece can't be parsed.
pub data Report { listing: Text = "", problems: List<Problem> = [] }

// Says whether the piece can be parsed, and all of its bars pass.
pub spec fn is_right(source: Source) -> Bool {
  parser.parse(source.tokens()) returns bars and every bar in bars { rules.passes(bar) }
}

pub fn check(source: Source) -> Report {
  claim result.problems.is_empty() == is_right(source)

  spec parsed = parser.parse(source.tokens())
  claim if parsed succeeds {
    are_reported(result.problems, parsed)
      and lists(result.listing, parsed, ties.sounds_by_bar(parsed))
  }

  claim if parsed fails problem { result.problems == [problem] and result.listing == "" }

  bars = parser.parse(source.tokens()) catch problem { return Report { problems: [problem] } }
  check_bars(bars)
}

fn check_bars(bars: [Bar]) -> Report {
  claim are_reported(result.problems, bars)
  claim lists(result.listing, bars, ties.sounds_by_bar(bars))

  var report = Report {}
  sounds = ties.sounds_by_bar(bars)
  spec var entries: [Entry] = []
  for index, bar in bars {
    invariant entries.size == index and report.listing == entries.flat_map(entry => entry.text())
    invariant every done, entry in entries { entry.shows(bars[done], sounds[done]) }

    timeline = Timeline(bar)
    notes = listing.with_beams(bar, beams.of_bar(bar, timeline))
    title = heading(bar, timeline)
    tie_lines = sounds[index].map(sound => sound_line(bar, sound))
    report.listing.add("{title}: {notes}\n")
    report.listing.add(tie_lines.join(""))
    spec entries += [Entry { title, notes, tie_lines }]
    if fill_problem(bar, timeline) is some(problem) { report.problems.push(problem) }
  }

  report
}

fn heading(bar: Bar, timeline: Timeline) -> Text {
  proved require timeline.counts(bar)
  claim is_title(result, bar)

  proof timeline.fills_as(bar)
  match timeline.fill() {
    :full => "bar {bar.number}"
    :short(_) => "bar {bar.number} ({bar.mark?.name else "short"})"
    :overfull(_, _) => "bar {bar.number} (overfull)"
  }
}

fn sound_line(bar: Bar, sound: Sound) -> Text {
  claim shows_sound(result, bar, sound)

  ending = if sound.last_bar == bar.number { "" } else { ", ending in bar {sound.last_bar}" }
  "  tie: {sound.notes.join("~")} is one sound of {sound.length}{ending}\n"
}

pub fn fill_problem(bar: Bar, timeline: Timeline) -> Problem? {
  proved require timeline.counts(bar)
  claim (result is none) == rules.passes(bar)
  claim if result is some(problem) { explains(problem, bar) }

  proof timeline.fills_as(bar)
  match timeline.fill() {
    :full => none
    :short(_) if bar.mark is not none => none
    :short(missing) => {
      amount = timeline.as_fraction(missing).text()
      proof timeline.shows_gap(bar, bar.notes.size, amount)
      Problem {
        at: bar.notes[bar.notes.size - 1].token,
        message: "bar {bar.number} is {amount} short of {bar.meter.name}",
      }
    }
    :overfull(index, excess) => {
      amount = timeline.as_fraction(excess).text()
      proof timeline.shows_gap(bar, index + 1, amount)
      note = bar.notes[index]
      kind = if note.is_rest { "rest" } else { "note" }
      later = bar.notes.size - index - 1
      var message = "bar {bar.number} is overfull: "
      message.add("this {kind} exceeds {bar.meter.name} by {amount}")
      if later > 0 { message.add(", with {later} more to come") }
      Problem { at: note.token, message }
    }
  }
}
