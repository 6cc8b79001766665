const two_four = "time 2/4 = 1/4 + 1/4\n"
const three_four = "time 3/4 = 1/4 + 1/4 + 1/4\n"

// Returns the listing and then the problems, with a semicolon between lines.
fn checked(text: Str) -> Text {
  report = check(Source(text))
  var lines = report.listing.lines().map(line => Text(line))
  for problem in report.problems {
    lines.push("{problem.at.line}:{problem.at.column}: {problem.message}")
  }

  lines.join("; ")
}

test "the declared beats decide the groups" {
  eighths = "1/8 ".repeat(6)
  expect checked(three_four + eighths) == "bar 1: [1/8 1/8] [1/8 1/8] [1/8 1/8]"
  expect checked("time 6/8 = 3/8 + 3/8 {eighths}") == "bar 1: [1/8 1/8 1/8] [1/8 1/8 1/8]"
  expect checked("time 6/8 = 1/8 + 3/8 + 2/8 {eighths}") == "bar 1: 1/8 [1/8 1/8 1/8] [1/8 1/8]"
}

test "a quarter note or a rest ends a group" {
  expect checked("time 3/4 = 3/4  1/8 1/8 1/4 1/8 1/8") == "bar 1: [1/8 1/8] 1/4 [1/8 1/8]"
  expect checked(two_four + "1/16 r1/16 1/16 1/16 r1/8 r1/8")
    == "bar 1: 1/16 r1/16 [1/16 1/16] r1/8 r1/8"
}

test "a note that lasts over a beat boundary isn't beamed" {
  expect checked(two_four + "1/16 1/8 1/8 1/8 1/16") == "bar 1: [1/16 1/8] 1/8 [1/8 1/16]"
}

test "notes past the bar line are in no beat" {
  expect checked(two_four + "1/4 1/8 1/8 1/8 1/8")
    == "bar 1 (overfull): 1/4 [1/8 1/8] 1/8 1/8; "
      + "2:13: bar 1 is overfull: this note exceeds 2/4 by 1/8, with 1 more to come"
}

test "dotted notes are beamed, and a beat may be dotted" {
  expect checked("time 6/8 = 1/4. + 1/4.  1/8. 1/16 1/8 1/8.. 1/32 1/8")
    == "bar 1: [1/8. 1/16 1/8] [1/8.. 1/32 1/8]"
}

test "dots count toward how long a note is written" {
  expect checked("time 2/4 = 2/4  1/6. 1/6 1/12") == "bar 1: 1/6. [1/6 1/12]"
}

test "a hundred dots still leave an exact gap" {
  note = "1/4" + ".".repeat(100)
  gap = "1/5070602400912917605986812821504"  // 2 to the power 102
  expect checked(two_four + "{note} {gap}") == "bar 1: {note} {gap}"
  expect checked(two_four + note) == "bar 1 (short): {note}; 2:1: bar 1 is {gap} short of 2/4"
}
