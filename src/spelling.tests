import ./helpers { six_eight, three_four, two_four }
import ./parser
import ./source { Source }

// Returns each note's shapes, with a comma between notes.
fn spelled(signature: Str, music: Str) -> Text {
  bar = parser.parse(Source("{signature} {music}").tokens())[0]
  timeline = Timeline(bar)
  if timeline.fill() is :overfull(_, _) { return "overfull" }  // `of_bar` requires that it isn't.

  words = of_bar(bar, timeline).map(spelling => match spelling {
    :shapes(shapes) => shapes.map(found => found.text()).join(" ")
    :whole_bar_rest => "whole bar"
    :impossible => "impossible"
  })

  words.join(", ")
}

test "a note that sits well is written as its shape" {
  expect spelled(two_four, "3/8 2/16") == "1/4., 1/8"
  expect spelled(six_eight, "1/16 2/8 1/16 3/8") == "1/16, 1/4, 1/16, 1/4."
  expect spelled(six_eight, "6/8") == "1/2."
}

test "a note that starts inside a beat is cut where that ends" {
  expect spelled(three_four, "1/8 1/2 1/8") == "1/8, 1/8 1/4 1/8, 1/8"
}

test "only a note may end inside a later beat, and only if each of its beats is undotted" {
  expect spelled(two_four, "r1/4. 1/8") == "1/4 1/8, 1/8"
  expect spelled(six_eight, "1/2 1/4") == "1/4. 1/8, 1/4"
  expect spelled("time 5/8 = 2/8 + 3/8", "1/4. 1/4") == "1/4 1/8, 1/4"
  expect spelled("time 7/8 = 2/8 + 2/8 + 3/8", "1/4. 1/2") == "1/4., 1/8 1/4."
  expect spelled("time 17/4 = 1/4 + 4/1", "partial 1/2") == "1/4 1/4"
}

test "whole beats are taken by the longest run that's a shape, even past one that isn't" {
  expect spelled("time 9/8 = 3/8 + 3/8 + 3/8", "9/8") == "1/2. 1/4."
  expect spelled("time 9/8 = 2/8 + 3/8 + 3/8 + 1/8", "9/8") == "1/1 1/8"
  expect spelled("time 5/8 = 1/3 + 1/6 + 1/8", "5/8") == "1/2 1/8"
  expect spelled("time 15/16 = 5/16 + 5/16 + 5/16", "15/16") == "1/4 1/16 1/4 1/16 1/4 1/16"
}

test "the shortest shape comes first only in a part that leads from inside a beat to its end" {
  expect spelled(six_eight, "1/16 5/16 5/16 1/16") == "1/16, 1/16 1/4, 1/4 1/16, 1/16"
  expect spelled(six_eight, "1/32 5/16 1/32 3/8") == "1/32, 1/4 1/16, 1/32, 1/4."
}

test "a pickup lies against the end of its bar, and a partial bar against the start" {
  expect spelled(three_four, "pickup 1/4.") == "1/8 1/4"
  expect spelled(three_four, "partial 1/4.") == "1/4."
  expect spelled(six_eight, "partial 1/2") == "1/4. 1/8"
}

test "a tuplet's notes ignore the beats, but those after it don't" {
  expect spelled(two_four, "3:2(1/16 5/16 3/8)") == "1/16, 1/4 1/16, 1/4."
  expect spelled(two_four, "1/8 1:1(1/4) 1/8") == "1/8, 1/4, 1/8"
  expect spelled(two_four, "3:2(1/8) 1/4 3:2(1/4)") == "1/8, impossible, 1/4"
}

test "a rest is left alone only if it fills the meter's whole length" {
  expect spelled("time 5/8 = 2/8 + 3/8", each("r5/8", "pickup r10/16", "3:2(r15/16)"))
    == "whole bar"
  expect spelled(three_four, "partial r5/8") == "1/2 1/8"
  expect spelled("time 5/8 = 2/8 + 3/8", "5/8") == "1/4 1/4."
}

test "a note's parts have 16 shapes between them" {
  signature = "time 45/8 = {List.filled(9, "5/8").join(" + ")}"
  expect spelled(signature, "40/8 5/8") == "{List.filled(8, "1/2 1/8").join(" ")}, 1/2 1/8"
  expect spelled(signature, "41/8 4/8") == "impossible, 1/2"
}
