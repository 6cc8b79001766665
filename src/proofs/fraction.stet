// Lemmas on dots, and on lengths that are counted in the same ticks.
part of fraction

proof fn dots_add_up(last_addition: Int, dots: Int) {
  require last_addition >= 0, dots >= 0
  claim with_dots(last_addition * big.power(2, dots), dots)
    == last_addition * big.power(2, dots + 1) - last_addition

  if dots > 0 { dots_add_up(last_addition, dots - 1) }
}

// Lengths compare as their counts do.
pub proof fn counts_compare(a: Rational, b: Rational, a_ticks: Int, b_ticks: Int, whole: Int) {
  require whole > 0, is_counted(a, a_ticks, whole), is_counted(b, b_ticks, whole)
  claim a.is_less_than(b) == (a_ticks < b_ticks) and b.is_less_than(a) == (b_ticks < a_ticks)
  claim a.equals(b) == (a_ticks == b_ticks)
}

// They add and subtract as their counts do too.
pub proof fn counts_combine(a: Rational, b: Rational, a_ticks: Int, b_ticks: Int, whole: Int) {
  require is_counted(a, a_ticks, whole), is_counted(b, b_ticks, whole)
  claim is_counted(a.plus(b), a_ticks + b_ticks, whole)
  claim is_counted(a.minus(b), a_ticks - b_ticks, whole)
}

// If each length is counted exactly, then so is their sum.
pub proof fn counts_add_up(lengths: [Rational], ticks: [Int], whole: Int) {
  require ticks.size == lengths.size
  require every at, length in lengths { is_counted(length, ticks[at], whole) }
  claim is_counted(rational.sum(lengths), ticks.sum(), whole)

  if lengths.size > 0 {
    last = lengths.size - 1
    counts_add_up(lengths[..last], ticks[..last], whole)
    counts_combine(
      rational.sum(lengths[..last]),
      lengths[last],
      ticks[..last].sum(),
      ticks[last],
      whole,
    )
  }
}
