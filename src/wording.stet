// What the listing has to say, byte for byte, and the messages about a bar's fill and its
// respelling. This is only for claims. It has each phrase again, so that a slip in report.stet or
// respelling.stet can't change both.
import ./fraction
import ./listing
import ./piece { Bar }
import ./rules
import ./source { Problem }
import ./ties { Sound }

// What's listed for one bar.
pub spec data Entry { title: [u8], notes: [u8], tie_lines: [Text] }

pub spec fn lists(text: [u8], bars: [Bar], sounds: [List<Sound>]) -> Bool {
  any entries: [Entry] {
    text == entries.flat_map(entry => entry.text())
      and entries.size == bars.size == sounds.size
      and every at, entry in entries { entry.shows(bars[at], sounds[at]) }
  }
}

pub spec fn Entry.text(self) -> [u8] { @title + ": " + @notes + "\n" + @tie_lines.join("") }

pub spec fn Entry.shows(self, bar: Bar, sounds: [Sound]) -> Bool {
  is_title(@title, bar)
    and listing.shows_bar(@notes, bar)
    and @tie_lines.size == sounds.size
    and every at, line in @tie_lines { shows_sound(line, bar, sounds[at]) }
}

pub spec fn is_title(title: [u8], bar: Bar) -> Bool {
  if rules.is_overfull(bar) { return title == "bar {bar.number} (overfull)" }
  if not rules.is_short(bar) { return title == "bar {bar.number}" }
  match bar.mark {
    none => title == "bar {bar.number} (short)"
    some(:pickup) => title == "bar {bar.number} (pickup)"
    some(:partial) => title == "bar {bar.number} (partial)"
  }
}

pub spec fn shows_sound(line: [u8], bar: Bar, sound: Sound) -> Bool {
  ending = if sound.last_bar == bar.number { "" } else { ", ending in bar {sound.last_bar}" }
  any amount: Text {
    fraction.shows(amount, sound.length.value())
      and line == "  tie: " + sound.notes.join("~") + " is one sound of " + amount + ending + "\n"
  }
}

// Each bar that doesn't pass has one problem, in order, and there's no other.
pub spec fn are_reported(problems: [Problem], bars: [Bar]) -> Bool {
  faulty = bars.filter(bar => not rules.passes(bar))
  problems.size == faulty.size and every at, problem in problems { explains(problem, faulty[at]) }
}

pub spec fn explains(problem: Problem, bar: Bar) -> Bool {
  if rules.is_short(bar) { return says_what_is_missing(problem, bar) }
  any at in 0..bar.notes.size {
    rules.first_overfills(bar, at) and says_excess(problem, bar, at)
  }
}

spec fn says_what_is_missing(problem: Problem, bar: Bar) -> Bool {
  problem.at == bar.notes[bar.notes.size - 1].token and any amount: Text {
    fraction.shows(amount, rules.length_of(bar).minus(rules.filled(bar)))
      and problem.message == "bar {bar.number} is {amount} short of {bar.meter.name}"
  }
}

spec fn says_excess(problem: Problem, bar: Bar, at: Int) -> Bool {
  require 0 <= at < bar.notes.size

  kind = if bar.notes[at].is_rest { "rest" } else { "note" }
  more = if at + 1 < bar.notes.size {
    ", with {bar.notes.size - (at + 1)} more to come"
  } else {
    ""
  }

  problem.at == bar.notes[at].token and any amount: Text {
    fraction.shows(amount, rules.filled_by(bar, at + 1).minus(rules.length_of(bar)))
      and problem.message
        == "bar {bar.number} is overfull: this {kind} exceeds {bar.meter.name} by {amount}{more}"
  }
}

pub spec fn says_it_cannot_be_respelled(problem: Problem, bar: Bar, at: Int) -> Bool {
  if at < 0 or at >= bar.notes.size { return false }

  kind = if bar.notes[at].is_rest { "rest" } else { "note" }
  problem.at == bar.notes[at].token
    and problem.message == "bar {bar.number}: this {kind} can't be respelled"
}

pub spec fn says_it_hides_a_beat(problem: Problem, bar: Bar) -> Bool {
  bar.repeat_sign == some(problem.at)
    and problem.message == "bar {bar.number}: this repeat hides a beat, so write it out"
}
