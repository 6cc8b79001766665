import ./helpers { two_four }
import ./parser
import ./source { Source }

fn fill_of(music: Str) -> Text {
  timeline = Timeline(parser.parse(Source(two_four + music).tokens())[0])
  match timeline.fill() {
    :full => "full"
    :short(missing) => "short by {timeline.as_fraction(missing)}"
    :overfull(note, excess) => "note {note} by {timeline.as_fraction(excess)}"
  }
}

test "notes and rests that add up to the bar fill it" {
  expect fill_of("1/4 r1/8 1/8") == "full"
  expect fill_of("1/3 1/7 1/42") == "full"
}

test "a short bar says what's missing" { expect fill_of("1/4 1/16") == "short by 3/16" }

test "the first note past the bar line is blamed, for its own excess" {
  expect fill_of("1/1") == "note 0 by 1/2"
  expect fill_of("1/4 1/8 1/4 1/2") == "note 2 by 1/8"
}

test "a note that ends on the bar line isn't blamed" {
  expect fill_of("1/4 1/4 r1/64") == "note 2 by 1/64"
}

test "no excess is too small to notice" {
  tiny = "1/1{"0".repeat(40)}"
  expect fill_of("{tiny} 1/2") == "note 1 by {tiny}"
}

test "a note is in a beat only if all of it is" {
  bar = parser.parse(Source("time 5/8 = 3/8 + 2/8  1/8 1/8 1/4 1/8 1/8").tokens())[0]
  expect Timeline(bar).beat_of_each_note() == [some(0), some(0), none, some(1), none]
}
