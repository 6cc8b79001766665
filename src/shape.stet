// The lengths that can be drawn as one note or rest.
import big { Nat }
import ./fraction { Fraction }

pub type Dots = Int where 0 <= it <= 2

// This is 2/1, halved so many times and then dotted.
pub data Shape { halvings: Size, dots: Dots }

// Returns the shape that's exactly this long, if there is one.
pub fn Shape.of(length: Fraction) -> Shape? {
  require not length.numerator.is_zero()

  longest = longest_within(length)
  if longest.compare(length) == 0 { longest } else { none }
}

pub Shape is Shown {
  fn text(self) -> Text {
    dots = ".".repeat(@dots)
    if @halvings == 0 { "2/1{dots}" } else { "1/{Nat.from_u64(1).shl(@halvings - 1)}{dots}" }
  }
}

// Writes a length as the longest shape that fits, then the longest that fits what's left, and so
// on. Returns none if that takes more than `limit` shapes, or never ends.
pub fn split(length: Fraction, limit: Size) -> List<Shape>? {
  // The ticks are halved, since even a whole number such as 4/1 may begin with 2/1.., which is 7/2.
  var left = length.times(Fraction(2, 2)), shapes = List<Shape>()
  while not left.numerator.is_zero() {
    if shapes.size == limit { return none }
    shape = longest_within(left)

    // A shape is only finer than the ticks if halving never reaches the length, as with 1/12.
    ticks = try shape.in_ticks(left.denominator)
    left.numerator = left.numerator.checked_sub(ticks) else panic("the shape fits what's left")
    shapes.push(shape)
  }

  shapes
}

fn longest_within(length: Fraction) -> Shape {
  require not length.numerator.is_zero()

  // The sizes of the two numbers give the halvings, or one too few.
  estimate = max(length.denominator.bit_length() - length.numerator.bit_length() + 1, 0)
  is_too_long = Shape { halvings: estimate, dots: 0 }.compare(length) > 0
  halvings = if is_too_long { estimate + 1 } else { estimate }

  dotted = Shape { halvings, dots: 1 }
  if dotted.compare(length) > 0 { return Shape { halvings, dots: 0 } }

  double_dotted = Shape { halvings, dots: 2 }
  if double_dotted.compare(length) > 0 { dotted } else { double_dotted }
}

// How long a shape is with these dots, in quarters of its length without them.
table quarters(dots: Dots) -> u64 {
  0 => 4
  1 => 6
  2 => 7
}

// Returns -1, 0 or 1 as this shape is shorter than the length, as long or longer.
fn Shape.compare(self, length: Fraction) -> Int {
  length.denominator.mul(Nat.from_u64(quarters(@dots))).compare(length.numerator.shl(@halvings + 1))
}

// Returns none if this shape isn't a whole number of these ticks.
fn Shape.in_ticks(self, ticks_per_whole: Nat) -> Nat? {
  scaled = ticks_per_whole.mul(Nat.from_u64(quarters(@dots)))
  ticks = scaled.shr(@halvings + 1)
  if ticks.shl(@halvings + 1).compare(scaled) == 0 { ticks } else { none }
}
