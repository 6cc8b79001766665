fn name_of(numerator: u64, denominator: u64) -> Text {
  Shape.of(Fraction(numerator, denominator))?.text() else "none"
}

fn written(length: Fraction) -> Text {
  shapes = split(length, 16) else return "none"
  shapes.map(shape => shape.text()).join(" ")
}

test "a shape is 2/1 or less by halves, with up to two dots" {
  expect [name_of(2, 1), name_of(3, 1), name_of(7, 2)] == ["2/1", "2/1.", "2/1.."]
  expect [name_of(5, 5), name_of(9, 24), name_of(7, 512)] == ["1/1", "1/4.", "1/128.."]
}

test "no other length is a shape" {
  (numerator, denominator) = each((4, 1), (6, 1), (5, 16), (15, 16), (1, 12))
  expect name_of(u64(numerator), u64(denominator)) == "none"
}

test "a length is written with the longest shape first" {
  expect written(Fraction(5, 16)) == "1/4 1/16"
  expect written(Fraction(15, 16)) == "1/2.. 1/16"
  expect written(Fraction(33, 48)) == "1/2 1/8."
  expect written(Fraction(4, 1)) == "2/1.. 1/2"
}

test "a length that takes too many shapes, or that halving never reaches, isn't written" {
  expect written(Fraction(56, 1)) == List.filled(16, "2/1..").join(" ")
  expect written(Fraction(57, 1)) == "none"
  expect written(Fraction(1, 12)) == "none"
}

test "shapes may be finer than a machine word can count" {
  tiny = Fraction(3, 1 << 40).times(Fraction(1, 1 << 41))
  expect written(fraction.sum([Fraction(1, 4), tiny])) == "1/4 1/1208925819614629174706176."
}
