const two_four = "time 2/4 = 1/4 + 1/4\n"

// Returns what's printed after the meter, and then the problems, with a semicolon before each.
fn respelled(music: Str) -> Text {
  text = two_four + music
  result = respell(Source(text), text)
  output = result.piece.utf8() else panic("the piece was UTF-8")
  problems = result.problems.map(found => "; {found.at.line}:{found.at.column}: {found.message}")
  output.trim_prefix(two_four) + problems.join("")
}

test "a note's shapes are tied, and a rest's aren't" {
  expect respelled("5/16 3/16 | r5/16 r3/16") == "1/4~ 1/16 1/8. | r1/4 r1/16 r1/8."
}

test "the piece's own ties stay where they are, and nothing is merged" {
  expect respelled("5/16~3/16 ~|1/8~ 1/8 r1/8 r1/8") == "1/4~ 1/16~1/8. ~|1/8~ 1/8 r1/8 r1/8"
  expect respelled("3:2(1/16 5/16)~ 1/4") == "3:2(1/16 1/4~ 1/16)~ 1/4"
}

test "a time signature and a whole bar's rest stay as they're written" {
  expect respelled("time 5/8 = 2/8 + 3/8 2/8 3/8 | r010/16")
    == "time 5/8 = 2/8 + 3/8 1/4 1/4. | r010/16"
}

test "a bar that's filled wrongly is left alone, and only that is reported of it" {
  expect respelled("2/8 1/12 | 2/4 | 2/4 1/12")
    == "2/8 1/12 | 1/2 | 2/4 1/12"
      + "; 2:5: bar 1 is 1/6 short of 2/4; 2:22: bar 3 is overfull: this note exceeds 2/4 by 1/12"
}

test "each mistake is reported in order, at its place in the input" {
  expect respelled("pickup 5/16 | 1/12 r1/6 2/8 | 1/4 | 1/3 1/6")
    == "pickup 1/16~ 1/4 | 1/12 r1/6 1/4 | 1/4 | 1/3 1/6"
      + "; 2:15: bar 1: this note can't be respelled; 2:20: bar 1: this rest can't be respelled"
      + "; 2:31: bar 2 is 1/4 short of 2/4"
      + "; 2:37: bar 3: this note can't be respelled; 2:41: bar 3: this note can't be respelled"
}

test "nothing is printed after a mistake of syntax" {
  expect respelled("2/4 | 1/12 | 1/2~") == "; 2:17: this tie has no note after it"
}

test "a note that can't be respelled is reported once, however often it's repeated" {
  expect respelled("1/12 1/6 2/8 | % | %")
    == "1/12 1/6 1/4 | % | %"
      + "; 2:1: bar 1: this note can't be respelled; 2:6: bar 1: this note can't be respelled"
}

test "a repeat that's filled wrongly is reported, and only a typed bar that passes is respelled" {
  expect respelled("pickup 2/8 | %") == "pickup 1/4 | %; 2:8: bar 1 is 1/4 short of 2/4"
  expect respelled("2/8 | % | time 1/4 = 1/4 %")
    == "2/8 | % | time 1/4 = 1/4 %"
      + "; 2:1: bar 1 is 1/4 short of 2/4; 2:1: bar 2 is 1/4 short of 2/4"
}
