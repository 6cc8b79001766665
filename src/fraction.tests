type Small = u64 where 1 <= it <= 1000

test "a fraction is shown in lowest terms" {
  expect "{Fraction(6, 8)}" == "3/4"
  expect "{Fraction(8, 4)}" == "2/1"
  expect "{Fraction(0, 4)}" == "0/1"
}

test "ten tenths make exactly one whole note" {
  expect "{sum(List.filled(10, Fraction(1, 10)))}" == "1/1"
}

test "lengths may be finer than a machine word can count" {
  tiny = Fraction(1, 1 << 40).times(Fraction(1, 1 << 40))
  expect "{sum([Fraction(1, 1), tiny])}" == "1208925819614629174706177/1208925819614629174706176"
}

test "arithmetic agrees with school's" (a: Small, b: Small, c: Small, d: Small) {
  left = Fraction(a, b)
  right = Fraction(c, d)
  expect "{sum([left, right])}" == "{Fraction(a * d + c * b, b * d)}"
  expect "{left.times(right)}" == "{Fraction(a * c, b * d)}"
  expect left.is_less_than(right) == (a * d < c * b)
}
