// Fractions as they're taught in school, for claims. None of this is built, and it knows nothing of
// ticks or of `big`, so it shares no mistake with the code that it describes.

pub spec data Rational { numerator: Int, denominator: Int }

pub spec fn of(numerator: Int, denominator: Int) -> Rational { Rational { numerator, denominator } }

// Compares values, where `==` compares the numbers that are above and below the line.
pub spec fn Rational.equals(self, other: Rational) -> Bool {
  @numerator * other.denominator == other.numerator * @denominator
}

pub spec fn Rational.is_less_than(self, other: Rational) -> Bool {
  @numerator * other.denominator < other.numerator * @denominator
}

pub spec fn Rational.plus(self, other: Rational) -> Rational {
  of(
    @numerator * other.denominator + other.numerator * @denominator,
    @denominator * other.denominator,
  )
}

pub spec fn Rational.minus(self, other: Rational) -> Rational {
  @plus(of(-other.numerator, other.denominator))
}

pub spec fn sum(terms: [Rational]) -> Rational {
  claim if every term in terms { term.denominator > 0 } { result.denominator > 0 }

  last = terms.last() else return of(0, 1)
  sum(terms[..terms.size - 1]).plus(last)
}

pub spec fn Rational.times(self, other: Rational) -> Rational {
  of(@numerator * other.numerator, @denominator * other.denominator)
}

pub spec fn product(factors: [Rational]) -> Rational {
  last = factors.last() else return of(1, 1)
  product(factors[..factors.size - 1]).times(last)
}

// How a value is written doesn't change how it compares with another.
pub proof fn equals_compare_alike(a: Rational, same: Rational, other: Rational) {
  require a.denominator > 0, same.denominator > 0, a.equals(same)
  claim a.equals(other) == same.equals(other)
  claim a.is_less_than(other) == same.is_less_than(other)
}

// Nor does it change a sum.
pub proof fn equals_add_alike(a: Rational, same_a: Rational, b: Rational, same_b: Rational) {
  require a.equals(same_a), b.equals(same_b)
  claim a.plus(b).equals(same_a.plus(same_b))
}
