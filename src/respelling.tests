import ./helpers { two_four, with_place }

// Returns what's printed after the meter, and then the problems, with a semicolon before each.
fn respelled(music: Str) -> Text {
  result = respell(Source(two_four + music))
  output = result.piece.utf8() else panic("the piece was UTF-8")
  problems = result.problems.map(problem => "; {with_place(problem)}")
  output.trim_prefix(two_four) + problems.join("")
}

test "a note's shapes are tied, and a rest's aren't" {
  expect respelled("5/16 3/16 | r5/16 r3/16") == "1/4~ 1/16 1/8. | r1/4 r1/16 r1/8."
}

test "the piece's own ties stay where they are, and nothing is merged" {
  expect respelled("5/16~3/16 ~|1/8~ 1/8 r1/8 r1/8") == "1/4~ 1/16~1/8. ~|1/8~ 1/8 r1/8 r1/8"
  expect respelled("3:2(1/16 5/16)~ 1/4") == "3:2(1/16 1/4~ 1/16)~ 1/4"
}

test "a time signature and a whole bar's rest stay as they're written" {
  expect respelled("time 5/8 = 2/8 + 3/8 2/8 3/8 | r010/16")
    == "time 5/8 = 2/8 + 3/8 1/4 1/4. | r010/16"
}

test "a bar that's filled wrongly is left alone, and only that is reported of it" {
  expect respelled("2/8 1/12 | 2/4 | 2/4 1/12")
    == "2/8 1/12 | 1/2 | 2/4 1/12"
      + "; 2:5: bar 1 is 1/6 short of 2/4; 2:22: bar 3 is overfull: this note exceeds 2/4 by 1/12"
}

test "each mistake is reported in order, at its place in the input" {
  expect respelled("pickup 5/16 | 1/12 r1/6 2/8 | 1/4 | 1/3 1/6")
    == "pickup 1/16~ 1/4 | 1/12 r1/6 1/4 | 1/4 | 1/3 1/6"
      + "; 2:15: bar 1: this note can't be respelled; 2:20: bar 1: this rest can't be respelled"
      + "; 2:31: bar 2 is 1/4 short of 2/4"
      + "; 2:37: bar 3: this note can't be respelled; 2:41: bar 3: this note can't be respelled"
}

test "nothing is printed after a mistake of syntax" {
  expect respelled("2/4 | 1/12 | 1/2~") == "; 2:17: this tie has no note after it"
}

test "a note that can't be respelled is reported once, however often it's repeated" {
  expect respelled("1/12 1/6 2/8 | % | %")
    == "1/12 1/6 1/4 | % | %"
      + "; 2:1: bar 1: this note can't be respelled; 2:6: bar 1: this note can't be respelled"
}

test "a repeat that's filled wrongly is reported, and only a typed bar that passes is respelled" {
  expect respelled("pickup 2/8 | %") == "pickup 1/4 | %; 2:8: bar 1 is 1/4 short of 2/4"
  expect respelled("2/8 | % | time 1/4 = 1/4 %")
    == "2/8 | % | time 1/4 = 1/4 %"
      + "; 2:1: bar 1 is 1/4 short of 2/4; 2:1: bar 2 is 1/4 short of 2/4"
}

test "on a second run, an overfull repeat is reported at one of its bar's new notes" {
  repeat = "|\ntime 3/16 = 3/16 %"
  overfull = "1/8 1/8~ 1/4 {repeat}; 2:5: bar 2 is overfull: this note exceeds 3/16"
  expect respelled("1/8 3/8 {repeat}") == "{overfull} by 5/16"
  expect respelled("1/8 1/8~ 1/4 {repeat}") == "{overfull} by 1/16, with 1 more to come"
}

// Returns just the problems.
fn reported(music: Str) -> Text { respelled(music).cut_text("; ").1 else "" }

const hides = "this repeat hides a beat, so write it out"

test "a repeat is reported once however many beats it hides, in the piece's order" {
  expect reported("1/4 | 1/4 1/4 |\ntime 2/4 = 1/8 + 1/4 + 1/8\n% | {two_four}% | 1/4")
    == "2:1: bar 1 is 1/4 short of 2/4; 4:1: bar 3: {hides}; 5:5: bar 5 is 1/4 short of 2/4"
}

test "a note that can't be respelled hides no beat in a repeat, but its neighbors may" {
  cannot = "2:1: bar 1: this note can't be respelled; 2:6: bar 1: this note can't be respelled"
  expect reported("1/12 1/6 1/4 |\ntime 2/4 = 1/8 + 3/8\n%") == cannot
  expect reported("1/12 1/6 1/4 |\ntime 2/4 = 3/8 + 1/8\n%") == "{cannot}; 4:1: bar 2: {hides}"
}

test "a repeat hides no beat if it or its typed bar is filled wrongly" {
  expect reported("1/4 1/4 |\ntime 6/8 = 3/8 + 3/8\n%") == "2:5: bar 2 is 1/4 short of 6/8"
  expect reported("1/4 1/4 | 1/4 1/2 |\ntime 6/8 = 3/8 + 3/8\n%")
    == "2:15: bar 2 is overfull: this note exceeds 2/4 by 1/4"
}

test "a repeat is judged even if the repeat before it is filled wrongly" {
  expect reported("1/4 1/4 |\ntime 3/4 = 3/4 % | time 2/4 = 3/8 + 1/8\n%")
    == "2:5: bar 2 is 1/4 short of 3/4; 4:1: bar 3: {hides}"
}

test "a repeated pickup's shapes start on the repeat's first beat" {
  expect reported("pickup 3/8 |\ntime 3/8 = 1/8 + 1/4\n%") == ""
  expect reported("partial 1/8 | pickup 3/8 |\ntime 3/8 = 1/4 + 1/8\n%") == "4:1: bar 2: {hides}"
}

test "a repeated rest hides a beat where a note wouldn't, unless it fills the bar" {
  expect reported("time 2/4 = 2/4 {each("1/4. 1/8", "r2/4")} |\n{two_four}%") == ""
  expect reported("time 2/4 = 2/4 r1/4. 1/8 |\n{two_four}%") == "4:1: bar 2: {hides}"
}

test "a repeat is judged by shapes that are finer than any length in its own bar" {
  typed = "time 5/1 = 129/64 + 191/64 5/1 |\n"
  expect reported("{typed}time 5/1 = 2/1 + 3/1\n%") == ""
  expect reported("{typed}time 5/1 = 4/1 + 1/1\n%") == "4:1: bar 2: {hides}"
}
