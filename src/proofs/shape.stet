// Lemmas on the order of shapes, and on powers of two.
part of shape

// Says whether 2/1 fits in this length, after so many halvings.
spec fn fits_undotted(halvings: Int, length: Rational) -> Bool {
  2 * length.denominator <= length.numerator * big.power(2, halvings)
}

// `above` and `below` are the sizes in bits of the length's numerator and denominator.
proof fn estimate_is_close(length: Rational, above: Int, below: Int) {
  require above > 0, big.power(2, above - 1) <= length.numerator < big.power(2, above)
  require below > 0, big.power(2, below - 1) <= length.denominator < big.power(2, below)

  spec estimate = max(below - above + 1, 0)
  claim fits_undotted(estimate + 1, length)
  claim estimate == 0 or not fits_undotted(estimate - 1, length)

  big.exponents_add(2, above - 1, estimate + 1)
  big.power_of_two_is_monotonic(below + 1, above + estimate)
}

// Two dots add less than one more halving takes away.
proof fn none_is_longer(longest: Shape, other: Shape, length: Rational) {
  require length.numerator > 0, length.denominator > 0, longest.fits(length)
  require longest.halvings == 0 or not fits_undotted(longest.halvings - 1, length)
  require if other.halvings == longest.halvings and other.dots > longest.dots {
    not other.fits(length)
  }

  claim if other.fits(length) {
    other == longest or other.value().is_less_than(longest.value())
  }

  claim if other.value().equals(length) { other == longest }

  if other.halvings < longest.halvings {
    big.power_of_two_is_monotonic(other.halvings + 1, longest.halvings)
  } else if other.halvings > longest.halvings {
    big.power_of_two_is_monotonic(longest.halvings + 2, other.halvings + 1)
  }
}

// A shape that's as long as a length takes up all of its halved ticks.
proof fn fills_the_ticks(shape: Shape, length: Rational) {
  require length.denominator > 0
  claim if shape.value().equals(length) {
    shape.ticks(2 * length.denominator) == 2 * length.numerator
      and shape.value().equals(rational.of(2 * length.numerator, 2 * length.denominator))
  }
}

proof fn reads_back(shape: Shape, plain: [u8], dots: [u8]) {
  spec above = if shape.halvings == 0 { 2 } else { 1 }
  spec below = big.power(2, shape.halvings - 1)

  require plain == decimal(above) + "/" + decimal(below)
  require dots.size == shape.dots, every byte in dots { byte == '.' }

  claim notation.length_of(plain + dots).equals(shape.value())

  decimal_back(above)
  decimal_back(below)
  prove (plain + dots).count(byte => byte == '.') == dots.size
  prove fraction.dotted_value(rational.of(above, below), shape.dots).equals(shape.value())
}
