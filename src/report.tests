import big { Nat }
import ./helpers { three_four, two_four, with_place }

// Returns the listing and then the problems, with a semicolon between lines.
fn checked(text: Str) -> Text {
  report = check(Source(text))
  var lines = report.listing.lines().map(line => Text(line))
  for problem in report.problems { lines.push(with_place(problem)) }

  lines.join("; ")
}

test "the declared beats decide the groups" {
  eighths = "1/8 ".repeat(6)
  expect checked(three_four + eighths) == "bar 1: [1/8 1/8] [1/8 1/8] [1/8 1/8]"
  expect checked("time 6/8 = 3/8 + 3/8 {eighths}") == "bar 1: [1/8 1/8 1/8] [1/8 1/8 1/8]"
  expect checked("time 6/8 = 1/8 + 3/8 + 2/8 {eighths}") == "bar 1: 1/8 [1/8 1/8 1/8] [1/8 1/8]"
}

test "a quarter note or a rest ends a group" {
  expect checked("time 3/4 = 3/4  1/8 1/8 1/4 1/8 1/8") == "bar 1: [1/8 1/8] 1/4 [1/8 1/8]"
  expect checked(two_four + "1/16 r1/16 1/16 1/16 r1/8 r1/8")
    == "bar 1: 1/16 r1/16 [1/16 1/16] r1/8 r1/8"
}

test "a note that lasts over a beat boundary isn't beamed" {
  expect checked(two_four + "1/16 1/8 1/8 1/8 1/16") == "bar 1: [1/16 1/8] 1/8 [1/8 1/16]"
}

test "notes past the bar line are in no beat" {
  expect checked(two_four + "1/4 1/8 1/8 1/8 1/8")
    == "bar 1 (overfull): 1/4 [1/8 1/8] 1/8 1/8; "
      + "2:13: bar 1 is overfull: this note exceeds 2/4 by 1/8, with 1 more to come"
}

test "dotted notes are beamed, and a beat may be dotted" {
  expect checked("time 6/8 = 1/4. + 1/4.  1/8. 1/16 1/8 1/8.. 1/32 1/8")
    == "bar 1: [1/8. 1/16 1/8] [1/8.. 1/32 1/8]"
}

test "dots count toward how long a note is written" {
  expect checked("time 2/4 = 2/4  1/6. 1/6 1/12") == "bar 1: 1/6. [1/6 1/12]"
}

test "a hundred dots still leave an exact gap" {
  note = "1/4" + ".".repeat(100)
  gap = "1/5070602400912917605986812821504"  // 2 to the power 102
  expect checked(two_four + "{note} {gap}") == "bar 1: {note} {gap}"
  expect checked(two_four + note) == "bar 1 (short): {note}; 2:1: bar 1 is {gap} short of 2/4"
}

test "beams go by written length, and beats by real time" {
  expect checked("time 2/4 = 2/4  3:2(1/4 1/4 1/4)") == "bar 1: 3:2(1/4 1/4 1/4)"
  expect checked("time 2/4 = 2/4  1:2(1/8 1/8)") == "bar 1: 1:2([1/8 1/8])"
  expect checked(two_four + "6:4({"1/8 ".repeat(6)})") == "bar 1: 6:4([1/8 1/8 1/8] [1/8 1/8 1/8])"
}

test "a beam may hold a tuplet, or begin or end inside one" {
  expect checked(two_four + "1/8 3:2(1/16 1/16 1/16) 3:2(3:2(1/16 1/16 1/16) 1/8 1/8)")
    == "bar 1: [1/8 3:2(1/16 1/16 1/16)] 3:2([3:2(1/16 1/16 1/16) 1/8 1/8])"
  expect checked(two_four + "1/8 6:4({"1/16 ".repeat(6)}) 1/8")
    == "bar 1: [1/8 6:4(1/16 1/16 1/16] [1/16 1/16 1/16) 1/8]"
}

test "a note inside nested tuplets is blamed, with the excess in real time" {
  expect checked(two_four + "1/4 3:2(1/4 5:4(1/8 1/8))")
    == "bar 1 (overfull): 1/4 3:2(1/4 5:4(1/8 1/8)); "
      + "2:21: bar 1 is overfull: this note exceeds 2/4 by 1/20"
}

test "triplets fill a bar exactly, however deeply they nest" {
  // Each level puts a triplet in the place of its last two notes.
  depth = 200
  report = check(Source(two_four + "3:2(1/4 ".repeat(depth) + "1/4 1/4" + ")".repeat(depth)))
  expect report.problems == []
}

type Parts = u64 where it >= 2

// The claims say nothing if the library's gcd is wrong, since the program then stops.
test "a bar is judged exactly when its numbers are many words long" (splits: List<Parts>) {
  // Each split leaves one of its parts for the next.
  var notes = "", denominator = Nat.from_u64(1)
  for parts in splits {
    denominator = denominator.mul(Nat.from_u64(parts))
    notes.add("{parts - 1}/{denominator} ")
  }

  bar = "time 1/1 = 1/1 {notes}"
  last = "1/{denominator}"
  expect check(Source("{bar} {last}")).problems == []
  expect check(Source("{bar} 2/{denominator}")).problems.map(problem => problem.message)
    == ["bar 1 is overfull: this note exceeds 1/1 by {last}"]
}

test "a pickup is beamed from the end of its bar, and a partial bar from the start" {
  expect checked(two_four + "pickup 1/8 1/8 1/8 | 1/2 | partial 1/8 1/8 1/8")
    == "bar 0 (pickup): 1/8 [1/8 1/8]; bar 1: 1/2; bar 2 (partial): [1/8 1/8] 1/8"
}

test "only an opening pickup is bar 0" {
  expect checked(two_four + "partial 1/4 | pickup 1/4")
    == "bar 1 (partial): 1/4; bar 1 (pickup): 1/4"
  expect checked(two_four + "1/2 | pickup 1/4") == "bar 1: 1/2; bar 2 (pickup): 1/4"
}

test "a repeat after a split bar has only the pickup, and the next number" {
  expect checked(two_four + "partial 1/4. | pickup 1/8 | %")
    == "bar 1 (partial): 1/4.; bar 1 (pickup): 1/8; bar 2 (short): 1/8; "
      + "2:23: bar 2 is 3/8 short of 2/4"
}

test "a marked bar may be full, but not overfull" {
  mark = each("pickup", "partial")
  expect checked(two_four + "1/2 | {mark} 1/2 | {mark}\n1/2 1/8")
    == "bar 1: 1/2; bar 2: 1/2; bar 3 (overfull): 1/2 1/8; "
      + "3:5: bar 3 is overfull: this note exceeds 2/4 by 1/8"
}

test "a tie crosses a beat boundary, and the beams don't" {
  expect checked(two_four + "1/8 1/8~1/8 1/8")
    == "bar 1: [1/8 1/8~] [1/8 1/8];   tie: 1/8~1/8 is one sound of 1/4"
}

test "a chain of ties is one sound, across bar lines and a change of time" {
  expect checked(two_four + "1/4 1/4~ | 1/2~ | {three_four} 1/8 1/8~ 1/2")
    == "bar 1: 1/4 1/4~;   tie: 1/4~1/2~1/8 is one sound of 7/8, ending in bar 3; bar 2: 1/2~; "
      + "bar 3: [1/8 1/8~] 1/2;   tie: 1/8~1/2 is one sound of 5/8"
}

test "a tie may lead out of a tuplet" {
  expect checked(two_four + "3:2(1/4 1/8{each("~)", ")~")} 1/4")
    == "bar 1: 3:2(1/4 1/8~) 1/4;   tie: 1/8~1/4 is one sound of 1/3"
}

test "of two tied notes, the one that passes the bar line is blamed" {
  expect checked(two_four + "1/2~ 1/8")
    == "bar 1 (overfull): 1/2~ 1/8;   tie: 1/2~1/8 is one sound of 5/8; "
      + "2:6: bar 1 is overfull: this note exceeds 2/4 by 1/8"
}

test "a tie that leads into a bar isn't repeated with it" {
  expect checked(two_four + "1/2~ | 1/4 1/4 | %")
    == "bar 1: 1/2~;   tie: 1/2~1/4 is one sound of 3/4, ending in bar 2; "
      + "bar 2: 1/4 1/4; bar 3: 1/4 1/4"
}

test "a repeat's beams never cross its own beats, after a change of time or a pickup" {
  expect checked(three_four + "1/8 ".repeat(6) + "| time 6/8 = 3/8 + 3/8 %")
    == "bar 1: [1/8 1/8] [1/8 1/8] [1/8 1/8]; bar 2: [1/8 1/8 1/8] [1/8 1/8 1/8]"
  expect checked(two_four + "pickup 1/8 1/8 1/8 | %")
    == "bar 0 (pickup): 1/8 [1/8 1/8]; bar 1 (short): [1/8 1/8] 1/8; "
      + "2:16: bar 1 is 1/8 short of 2/4"
}

test "a repeat is checked against its own meter" {
  expect checked(three_four + "1/2 1/4 |\n{two_four}% |\n{three_four}%")
    == "bar 1: 1/2 1/4; bar 2 (overfull): 1/2 1/4; bar 3: 1/2 1/4; "
      + "2:5: bar 2 is overfull: this note exceeds 2/4 by 1/4"
}
