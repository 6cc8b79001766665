// The lengths that can be drawn as one note or rest.
part proofs/shape

import big { Nat }
import ./fraction { Fraction, is_counted }
import ./notation
import ./rational { Rational }

pub type Dots = Int where 0 <= it <= 2

// This is 2/1, halved so many times and then dotted.
pub data Shape { halvings: Size, dots: Dots }

// The first dot adds half, and the second a quarter.
pub spec fn Shape.value(self) -> Rational {
  rational.of(if @dots == 0 { 4 } else if @dots == 1 { 6 } else { 7 }, big.power(2, @halvings + 1))
}

pub spec fn values(shapes: [Shape]) -> [Rational] { shapes.map(shape => shape.value()) }

// This rounds down, if the shape isn't a whole number of these ticks.
pub spec fn Shape.ticks(self, ticks_per_whole: Int) -> Int {
  ticks_per_whole * @value().numerator / @value().denominator
}

pub spec fn tick_counts(shapes: [Shape], ticks_per_whole: Int) -> [Int] {
  shapes.map(shape => shape.ticks(ticks_per_whole))
}

pub spec fn total(shapes: [Shape], ticks_per_whole: Int) -> Int {
  shapes.sum(shape => shape.ticks(ticks_per_whole))
}

pub spec fn are_whole_ticks(shapes: [Shape], ticks_per_whole: Int) -> Bool {
  every shape in shapes {
    shape.ticks(ticks_per_whole) > 0
      and is_counted(shape.value(), shape.ticks(ticks_per_whole), ticks_per_whole)
  }
}

// Returns the shape that's exactly this long, if there is one.
pub fn Shape.of(length: Fraction) -> Shape? {
  require not length.numerator.is_zero()
  claim if result is some(shape) { shape.value().equals(length.value()) }
  claim every shape: Shape {
    if shape.value().equals(length.value()) { result == some(shape) }
  }

  longest = longest_within(length)
  if longest.compare(length) == 0 { longest } else { none }
}

pub fn Shape.length(self) -> Fraction {
  claim result.value() == @value()

  Fraction {
    numerator: Nat.from_u64(quarters(@dots)),
    denominator: Nat.from_u64(1).shl(@halvings + 1),
  }
}

pub Shape is Shown {
  fn text(self) -> Text {
    // The parser reads it back as the same length.
    claim notation.length_of(result).equals(@value())

    dots = ".".repeat(@dots)
    plain = if @halvings == 0 { "2/1" } else { "1/{Nat.from_u64(1).shl(@halvings - 1)}" }
    proof reads_back(self, plain, dots)
    plain + dots
  }
}

// Writes a length as the longest shape that fits, then the longest that fits what's left, and so
// on. Returns none if that takes more than `limit` shapes, or never ends.
pub fn split(length: Fraction, limit: Size) -> List<Shape>? {
  spec whole = 2 * length.denominator.value()
  claim if result is some(shapes) {
    shapes.size <= limit
      and are_whole_ticks(shapes, whole)
      and total(shapes, whole) == 2 * length.numerator.value()
  }

  // A length that's a shape isn't split.
  claim every shape: Shape {
    if limit > 0 and shape.value().equals(length.value()) {
      result is some([only]) and only == shape
    }
  }

  // The ticks are halved, since even a whole number such as 4/1 may begin with 2/1.., which is 7/2.
  var left = length.times(Fraction(2, 2)), shapes = List<Shape>()
  while not left.numerator.is_zero() {
    invariant left.denominator.value() == whole and shapes.size <= limit
    invariant total(shapes, whole) + left.numerator.value() == 2 * length.numerator.value()
    invariant every single: Shape {
      if single.value().equals(length.value()) {
        shapes.size == 0
          or (shapes.size == 1 and shapes[0] == single and left.numerator.value() == 0)
      }
    }

    if shapes.size == limit { return none }
    shape = longest_within(left)

    // A shape is only finer than the ticks if halving never reaches the length, as with 1/12.
    proof fills_the_ticks(shape, length.value())
    ticks = try shape.in_ticks(left.denominator)
    left.numerator = left.numerator.checked_sub(ticks) else panic("the shape fits what's left")
    shapes.push(shape)
  }

  shapes
}

spec fn Shape.fits(self, length: Rational) -> Bool { not length.is_less_than(@value()) }

fn longest_within(length: Fraction) -> Shape {
  require not length.numerator.is_zero()
  claim result.fits(length.value())
  claim every other: Shape {
    if other.fits(length.value()) {
      other == result or other.value().is_less_than(result.value())
    }
  }

  claim every other: Shape {
    if other.value().equals(length.value()) { other == result }
  }

  // The sizes of the two numbers give the halvings, or one too few.
  estimate = max(length.denominator.bit_length() - length.numerator.bit_length() + 1, 0)
  is_too_long = Shape { halvings: estimate, dots: 0 }.compare(length) > 0
  halvings = if is_too_long { estimate + 1 } else { estimate }
  proof estimate_is_close(
    length.value(),
    length.numerator.bit_length(),
    length.denominator.bit_length(),
  )

  var longest = Shape { halvings, dots: 2 }
  if longest.compare(length) > 0 { longest.dots = 1 }
  if longest.compare(length) > 0 { longest.dots = 0 }
  prove every other: Shape {
    (if other.fits(length.value()) {
      other == longest or other.value().is_less_than(longest.value())
    }) and if other.value().equals(length.value()) { other == longest }
  } by {
    none_is_longer(longest, other, length.value())
  }

  longest
}

// How long a shape is with these dots, in quarters of its length without them.
table quarters(dots: Dots) -> u64 {
  0 => 4
  1 => 6
  2 => 7
}

// Returns -1, 0 or 1 as this shape is shorter than the length, as long or longer.
fn Shape.compare(self, length: Fraction) -> Int {
  claim (result > 0) == length.value().is_less_than(@value())
  claim (result == 0) == @value().equals(length.value())

  length.denominator.mul(Nat.from_u64(quarters(@dots))).compare(length.numerator.shl(@halvings + 1))
}

// Returns none if this shape isn't a whole number of these ticks.
fn Shape.in_ticks(self, ticks_per_whole: Nat) -> Nat? {
  spec whole = ticks_per_whole.value()
  claim (result is not none) == is_counted(@value(), @ticks(whole), whole)
  claim if result is some(ticks) { ticks.value() == @ticks(whole) }

  scaled = ticks_per_whole.mul(Nat.from_u64(quarters(@dots)))
  ticks = scaled.shr(@halvings + 1)
  if ticks.shl(@halvings + 1).compare(scaled) == 0 { ticks } else { none }
}
