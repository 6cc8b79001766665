// Exact lengths of time, as fractions of a whole note, with no limit on their size.
//
// To add or compare lengths, count them in *ticks*: divide the whole note into so many equal parts
// that each of the lengths is a whole number of them.
part proofs/fraction

import big { Nat }
import ./rational { Rational }

// A fraction is only put in lowest terms when it's shown, so `==` doesn't compare values.
pub data Fraction { numerator: Nat, denominator: Nat } where not denominator.is_zero()

pub fn Fraction.new(numerator: u64, denominator: u64) -> Fraction {
  require denominator > 0
  claim result.numerator.value() == numerator and result.denominator.value() == denominator

  Fraction { numerator: Nat.from_u64(numerator), denominator: Nat.from_u64(denominator) }
}

pub spec fn Fraction.value(self) -> Rational {
  rational.of(@numerator.value(), @denominator.value())
}

pub spec fn values(lengths: [Fraction]) -> [Rational] { lengths.map(length => length.value()) }

// Says whether a length is exactly so many ticks, if a whole note has `whole` of them.
pub spec fn is_counted(length: Rational, ticks: Int, whole: Int) -> Bool {
  length.denominator > 0 and length.equals(rational.of(ticks, whole))
}

pub fn Fraction.is_less_than(self, other: Fraction) -> Bool {
  claim result
    == (@numerator.value() * other.denominator.value()
      < other.numerator.value() * @denominator.value())

  @numerator.mul(other.denominator).compare(other.numerator.mul(@denominator)) < 0
}

pub fn Fraction.is_as_long_as(self, other: Fraction) -> Bool {
  claim result == @value().equals(other.value())

  not @is_less_than(other) and not other.is_less_than(self)
}

pub fn Fraction.times(self, other: Fraction) -> Fraction {
  claim result.numerator.value() == @numerator.value() * other.numerator.value()
  claim result.denominator.value() == @denominator.value() * other.denominator.value()

  Fraction {
    numerator: @numerator.mul(other.numerator),
    denominator: @denominator.mul(other.denominator),
  }
}

// Adds half the value for the first dot, and half the previous addition for each further one.
spec fn with_dots(ticks: Int, dots: Int) -> Int {
  if dots <= 0 { ticks } else { ticks + with_dots(ticks / 2, dots - 1) }
}

pub spec fn dotted_value(plain: Rational, dots: Int) -> Rational {
  // Ticks of this size can be halved for each dot, with nothing left over.
  fine = big.power(2, dots)
  rational.of(with_dots(plain.numerator * fine, dots), plain.denominator * fine)
}

pub fn Fraction.dotted(self, dots: Size) -> Fraction {
  claim result.value() == dotted_value(@value(), dots)

  proof dots_add_up(@numerator.value(), dots)

  // The additions always fall short of doubling the value by as much as the last of them.
  Fraction {
    numerator: @numerator.shl(dots + 1).checked_sub(@numerator) else never,
    denominator: @denominator.shl(dots),
  }
}

// Returns a number of ticks to the whole note in which all of these lengths can be counted.
pub fn common_ticks(lengths: [Fraction]) -> Nat {
  claim result.value() > 0

  var multiple = Nat.from_u64(1)
  for length in lengths {
    invariant multiple.value() > 0

    multiple = multiple.mul(divide_exactly(length.denominator, multiple.gcd(length.denominator)))
  }

  multiple
}

// Counts this length in ticks. `ticks_per_whole` has to come from `common_ticks`.
pub fn Fraction.in_ticks(self, ticks_per_whole: Nat) -> Nat {
  claim is_counted(@value(), result.value(), ticks_per_whole.value())

  divide_exactly(ticks_per_whole, @denominator).mul(@numerator)
}

pub fn sum(lengths: [Fraction]) -> Fraction {
  claim rational.sum(values(lengths)).equals(result.value())

  ticks_per_whole = common_ticks(lengths)
  spec whole = ticks_per_whole.value()
  spec terms = values(lengths)
  var ticks = Nat.zero()
  for at, length in lengths {
    // The ticks so far are the sum so far, though the two have different denominators.
    invariant is_counted(rational.sum(terms[..at]), ticks.value(), whole)

    more = length.in_ticks(ticks_per_whole)
    proof counts_combine(rational.sum(terms[..at]), terms[at], ticks.value(), more.value(), whole)
    ticks = ticks.add(more)
  }

  Fraction { numerator: ticks, denominator: ticks_per_whole }
}

fn Fraction.in_lowest_terms(self) -> Fraction {
  claim @value().equals(result.value())

  common = @numerator.gcd(@denominator)
  Fraction {
    numerator: divide_exactly(@numerator, common),
    denominator: divide_exactly(@denominator, common),
  }
}

// Says whether this text is a fraction in decimal digits that has exactly this value.
pub spec fn shows(text: [u8], value: Rational) -> Bool {
  any shown: Fraction {
    text == decimal(shown.numerator.value()) + "/" + decimal(shown.denominator.value())
      and shown.value().equals(value)
  }
}

pub Fraction is Shown {
  fn text(self) -> Text {
    claim shows(result, @value())

    lowest = @in_lowest_terms()
    "{lowest.numerator}/{lowest.denominator}"
  }
}

// The library's gcd isn't proved, so this checks the remainder. Nothing is ever rounded.
fn divide_exactly(dividend: Nat, divisor: Nat) -> Nat {
  claim result.value() * divisor.value() == dividend.value()

  division = dividend.div_rem(divisor) else panic("a length was divided by zero")
  if not division.remainder.is_zero() { panic("a length isn't a whole number of ticks") }
  division.quotient
}
