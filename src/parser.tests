import ./helpers { two_four, with_place }
import ./source { Source }

fn bars_of(text: Str) -> List<Bar> { parse(Source(text).tokens()) }

// Returns the lengths of the notes, with a bar line between bars.
fn lengths(music: Str) -> Text {
  bars_of(two_four + music)
    .map(bar => bar.notes.map(note => "{note.duration()}").join(" "))
    .join(" | ")
}

fn mistake(text: Str) -> Text {
  _ = bars_of(text) catch problem { return with_place(problem) }
  "no mistake"
}

test "bar lines separate bars, and are optional at either end" {
  expect lengths("1/4 r2/8 | 1/2") == "1/4 1/4 | 1/2"
  expect lengths("| 1/4 1/4 |\n| 1/2 ||") == "1/4 1/4 | 1/2"
}

test "a rest begins with r" {
  expect bars_of(two_four + "1/4 r1/4")[0].notes.map(note => note.is_rest) == [false, true]
}

test "a meter lasts until the next one" {
  bars = bars_of(two_four + "1/2 | 1/2 | time 5/8 = 3/8 + 2/8 5/8 | 5/8")
  expect bars.map(bar => "{bar.number}: {bar.meter.name}").join(", ")
    == "1: 2/4, 2: 2/4, 3: 5/8, 4: 5/8"
  expect bars[2].meter.beats.map(beat => "{beat}").join(" ") == "3/8 1/4"
}

test "the beats have to add up to the bar" {
  expect mistake("time 3/4 = 1/4 + 1/4 1/4") == "1:6: the beats add up to 1/2, but the bar is 3/4"
  expect mistake("time 6/8 = 3/8 + 4/8") == "1:6: the beats add up to 7/8, but the bar is 6/8"
}

test "no difference between the beats and the bar is too small, even in a change of time" {
  huge = "1{"0".repeat(40)}"
  expect mistake(two_four + "1/2 | time 1/1 = 1/1 + 1/{huge} 1/1")
    == "2:12: the beats add up to 1{"0".repeat(39)}1/{huge}, but the bar is 1/1"
  expect mistake("time 1/1 = {"9".repeat(40)}/{huge} + 1/{huge} 1/1") == "no mistake"
}

test "a piece needs a meter and a bar" {
  signature = "a time signature, such as \"time 2/4 = 1/4 + 1/4\""
  expect mistake("") == "1:1: expected {signature}, but the piece ends here"
  expect mistake("1/4") == "1:1: expected {signature}, but found \"1/4\""
  expect mistake("time 2/4 1/4")
    == "1:10: expected \"=\" and the bar's beats, such as \"= 1/4 + 1/4\", but found \"1/4\""
  expect mistake("time 2/4 = 1/4 +")
    == "1:17: expected the length of a beat, such as 1/4, but the piece ends here"
  expect mistake(two_four + "|") == "2:2: expected a bar of notes, but the piece ends here"
}

// Each is a signature that stops short, and what it needs next.
const unfinished: List<(Text, Text)> = [
  ("time", "the length of a bar, such as 3/4"),
  ("time 3/4", "\"=\" and the bar's beats, such as \"= 1/4 + 1/4\""),
  ("time 3/4 =", "the length of a beat, such as 1/4"),
  ("time 3/4 = 1/4 +", "the length of a beat, such as 1/4"),
  ("time 3/4=1/4+1/4+", "the length of a beat, such as 1/4"),
]

test "an unfinished signature is reported where its line ends, whatever comes after" {
  newline = each("\n", "\r\n", "\r", "\u{b}", "\u{85}", "\u{2028}", "\u{2029}")
  (before, line, column) = each(("", 1, 1), ("time 1/2 = 1/2\n1/2 | ", 2, 7))
  ending = each("", " \t", " # 1/4", "\u{c}", "\n# more to come\n") + newline
  for (signature, wanted) in unfinished {
    start = "{line}:{column + signature.size}: expected {wanted}"
    expect mistake(before + signature + ending) == "{start}, but the piece ends here"
    for next in ["1/4 1/4 1/4 1/4 |", "3/4 = 3/4 3/4", "= 3/4 3/4", "+ 1/4", "|", "time", "x"] {
      expect mistake(before + signature + ending + next) == "{start}, but the line ends here"
    }
  }
}

test "a + on a later line is no part of a signature" {
  expect mistake("time 3/4 = 1/4 + 1/4\n+ 1/4\n1/4 1/4 1/4 |\n")
    == "1:6: the beats add up to 1/2, but the bar is 3/4"
  expect mistake(two_four + "+ 1/4 | 1/2")
    == "2:1: expected a note such as 1/8, or a rest such as r1/8, but found \"+\""
}

test "a page break doesn't end a signature's line" {
  expect mistake("time 2/4 = 1/4 + # two\u{c}1/4\n1/2") == "no mistake"
}

test "a change of time or a mark can't come within a bar" {
  word = each("time", "pickup", "partial")
  expect mistake(two_four + "1/4 {word}") == "2:5: \"{word}\" can only come at the start of a bar"
}

test "a length is two numbers above zero" {
  word =
    each("4", "1/0", "0/4", "-1/4", "1/", "/4", "1/4/2", "r", "rr1/4", "=", ".", "1./4", "1/4.5")
  expect mistake(two_four + "1/4 {word}")
    == "2:5: expected a note such as 1/8, or a rest such as r1/8, but found \"{word}\""
}

// Puts a character at each place in a piece that's otherwise right.
fn expect_named_anywhere(char: Char) {
  piece = "time 2/4 = 1/4 + 1/4 pickup 3:2(r1/8 1/8.~ 1/16) | 1/2"
  code = Int(char).hex(4).upper_ascii()
  for at in 1..=piece.size {
    expect mistake("{piece[..at]}{char}{piece[at..]}")
      == "1:{at + 1}: only a comment may have this character (U+{code})"
  }
}

test "a character that can't be seen, or looks like another, is named where it stands" {
  for char in "\u{0}\u{7f}\u{a0}\u{ad}½\u{200b}\u{2044}\u{feff}\u{ff0b}".chars {
    expect_named_anywhere(char)
  }
}

test "any character outside ASCII is named, unless it ends a line" (char: Char) {
  if Int(char) > 0x7f and char is not '\u{85}' | '\u{2028}' | '\u{2029}' {
    expect_named_anywhere(char)
  }
}

test "each dot adds half as much as the one before" {
  expect lengths("1/4. 1/4.. r1/4... 3/8.") == "3/8 7/16 15/32 9/16"
}

test "a tuplet scales what's in it, and nothing else" {
  expect lengths("1/8 3:2(1/8 r1/4 1/8.) 1/8 2:3 (1/8)") == "1/8 1/12 1/6 1/8 1/8 3/16"
}

test "the scales of nested tuplets multiply" {
  expect lengths("3:2(1/4 5:4(1/16 7:4(1/32) 1/16) 1/4)") == "1/6 1/30 1/105 1/30 1/6"
  expect lengths("3:2(3:2(1/4)) 1/4") == "1/9 1/4"
}

test "tuplets that follow each other don't pass on their scales" {
  expect lengths("3:2(5:4(1/4) 7:4(1/4) 1/4)2:3(1/4) | 1/4") == "2/15 2/21 1/6 3/8 | 1/4"
}

test "a tuplet has a ratio, and notes in parentheses within one bar" {
  expect mistake(two_four + "3:0(1/8)")
    == "2:1: expected a tuplet's ratio, such as 3:2, but found \"3:0\""
  expect mistake(two_four + "3:2 1/8")
    == "2:5: expected \"(\" and the tuplet's notes, but found \"1/8\""
  expect mistake(two_four + "3:2()")
    == "2:5: expected a note such as 1/8, or a rest such as r1/8, but found \")\""
  expect mistake(two_four + "3:2(1/8))") == "2:9: there's no tuplet to close"
  expect mistake(two_four + "1/4 3:2(3:2(1/8)" + each("", " | 1/8)"))
    == "2:5: this tuplet isn't closed by the end of its bar"
}

test "a tie needs a note on each side" {
  expect mistake(two_four + "r1/4~ 1/4") == "2:1: a rest can't be tied"
  expect mistake(two_four + "1/2~ | r1/2") == "2:8: a rest can't be tied"
  expect mistake(two_four + "1/2~" + each("", " |")) == "2:4: this tie has no note after it"
  expect mistake(two_four + each("1/2 |~ 1/2", "1/4 ~~ 1/4"))
    == "2:6: expected a note such as 1/8, or a rest such as r1/8, but found \"~\""
}

test "a repeat sign stands for the bar before it, even if that's another" {
  expect lengths("1/2 | 1/8. r1/16 3:2(1/8 1/4) | % ||%\n| 1/2 |%")
    == "1/2 | {"3/16 1/16 1/12 1/6 | ".repeat(3)}1/2 | 1/2"
}

test "a repeat takes the next number and the latest meter, and no mark" {
  bars = bars_of(two_four + "pickup 1/4 | % | partial 1/4 | time 1/4 = 1/4 % | %")
  expect bars.map(bar => "{bar.number} {bar.meter.name} {bar.mark?.name else "-"}").join(", ")
    == "0 2/4 pickup, 1 2/4 -, 2 2/4 partial, 3 1/4 -, 4 1/4 -"
}

test "a repeat sign needs a bar before it" {
  before = each("", "| ", "|| time 1/4 = 1/4 ")
  expect mistake(two_four + before + each("%", "% | 1/2", "%|%"))
    == "2:{before.size + 1}: there's no bar to repeat"
}

test "a repeat sign that shares its bar is blamed, whether or not there's a bar to repeat" {
  earlier = each("1/2 |", "1/2 | % |", "")
  for before in ["1/4", "r1/4 ", "1/4~", "~", "3:2(", "3:2(1/4) ", "pickup ", "partial 1/4 "] {
    for after in ["", " | 1/2", ")", " %"] {
      expect mistake("{two_four}{earlier}\n{before}%{after}")
        == "3:{before.size + 1}: a repeat sign has to be alone in its bar"
    }
  }

  for after in ["1/4", "\nr1/4", "~ | 1/2", " 3:2(1/4)", " pickup", "%", " % %", ".", "\ntime"] {
    expect mistake("{two_four}{earlier}\n%{after}")
      == "3:1: a repeat sign has to be alone in its bar"
  }
}

test "a mistake that comes ahead of a repeat sign is reported first" {
  expect mistake(two_four + "1/2 | 4 %")
    == "2:7: expected a note such as 1/8, or a rest such as r1/8, but found \"4\""
  expect mistake(two_four + "1/2 | time 2/4 = 1/4 + %")
    == "2:24: expected the length of a beat, such as 1/4, but found \"%\""
}

test "a repeated tie needs a note on each side" {
  expect mistake(two_four + "r1/4 1/4~ | % | 1/2") == "2:1: a rest can't be tied"
  expect mistake(two_four + "1/2~ | % | r1/2") == "2:12: a rest can't be tied"
  expect mistake(two_four + "1/2~ | %" + each("", " | % |")) == "2:4: this tie has no note after it"
}

fn numbers(music: Str) -> List<Int> { bars_of(two_four + music).map(bar => bar.number) }

test "only a partial bar and then a pickup make a split bar" {
  expect numbers("partial 1/4 || pickup 1/4 | pickup 1/4 | partial 1/4 | partial 1/4 | 1/4")
    == [1, 1, 2, 3, 4, 5]
  expect numbers("1/4 | pickup 1/4 | partial 1/4 | % | pickup 1/4") == [1, 2, 3, 4, 5]
}

test "the halves of a split bar add up exactly, by how long their notes and rests last" {
  expect numbers("partial r1/4 3:2(1/8 1/8) | pickup 3:2(1/8)") == [1, 1]
  expect numbers("partial 1/4 | pickup 3:2(1/4)") == [1, 2]
  expect numbers("partial 1/4 | pickup 1/4 1/1{"0".repeat(40)}") == [1, 2]
  expect numbers("partial 1/2 | pickup 1/2") == [1, 2]
}

test "a split bar's meters are equally long, so it's not enough to fill one of them" {
  expect numbers("partial 1/4 | time 4/8 = 1/8 + 3/8 pickup 1/4") == [1, 1]
  expect numbers("partial 1/4 | time 3/4 = 3/4 pickup {each("1/4", "1/2")}") == [1, 2]
}
