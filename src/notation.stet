// What the tokens of a piece mean, for the parser's claims. Each rule looks only at the tokens, and
// not at anything that the parser keeps.
import ./fraction
import ./piece { Bar, Note }
import ./rational { Rational }
import ./source { Token }

// The bar is as long as its name says, and each of its notes is as long as it's written.
pub spec fn is_read_from(bar: Bar, tokens: [Token]) -> Bool {
  bar.meter.length.value() == length_of(bar.meter.name)
    and every note in bar.notes { is_written_in(note, tokens) }
}

// Says whether this is the note or rest that's written at that position.
pub spec fn is_written_at(note: Note, tokens: [Token], at: Int) -> Bool {
  0 <= at < tokens.size
    and note.token == tokens[at]
    and note.is_rest == tokens[at].text.starts_with("r")
    and note.written.value() == length_of(tokens[at].text[if note.is_rest { 1 } else { 0 }..])
    and note.is_tied == is_tie_next(tokens, at + 1)
    and note.depth == scales_at(tokens, at).size
    and note.scale.value() == rational.product(scales_at(tokens, at))
}

pub spec fn is_written_in(note: Note, tokens: [Token]) -> Bool {
  any at in 0..tokens.size { is_written_at(note, tokens, at) }
}

// Says whether the word "time" comes before this position, on the same line.
pub spec fn follows_time_on_its_line(tokens: [Token], at: Int) -> Bool {
  0 <= at < tokens.size and any start in 0..at {
    tokens[start].text == "time" and tokens[start].line == tokens[at].line
  }
}

// Each length or rest from `start` to `end` is one of these notes, unless it could be part of a
// time signature. They're the only tokens that have a slash.
pub spec fn none_is_lost(notes: [Note], tokens: [Token], start: Int, end: Int) -> Bool {
  every at, token in tokens {
    if start <= at < end and token.text.has('/') {
      follows_time_on_its_line(tokens, at) or any note in notes { note.token == token }
    }
  }
}

// The repeat signs that come before this position, in order.
pub spec fn repeat_signs_before(tokens: [Token], at: Int) -> [Token] {
  if at < 1 or at > tokens.size { return [] }

  earlier = repeat_signs_before(tokens, at - 1)
  if tokens[at - 1].text == "%" { earlier + [tokens[at - 1]] } else { earlier }
}

// Says whether a tie comes at this position, or right after the tuplets that end there.
pub spec fn is_tie_next(tokens: [Token], at: Int) -> Bool {
  decreases tokens.size - at

  if at < 0 or at >= tokens.size { return false }
  if tokens[at].text == ")" { is_tie_next(tokens, at + 1) } else { tokens[at].text == "~" }
}

// The value of a fraction and the dots that follow it, as in "1/4..".
pub spec fn length_of(text: [u8]) -> Rational {
  dots = text.count(byte => byte == '.')
  (numerator, denominator) = text[..text.size - dots].cut('/')
  plain = rational.of(value_of_digits(numerator, 10), value_of_digits(denominator else "", 10))
  fraction.dotted_value(plain, dots)
}

// The scale of each tuplet that's been opened before this position and not closed, from the
// outermost. A tuplet's ratio comes just before its "(".
pub spec fn scales_at(tokens: [Token], at: Int) -> [Rational] {
  if at < 2 or at > tokens.size { return [] }

  around = scales_at(tokens, at - 1)
  if tokens[at - 1].text == "(" { return around + [scale_of(tokens[at - 2].text)] }
  if tokens[at - 1].text == ")" and around.size > 0 { return around[..around.size - 1] }
  around
}

// "3:2" puts three notes in the time of two, so it scales them by 2/3.
pub spec fn scale_of(ratio: [u8]) -> Rational {
  (notes, time) = ratio.cut(':')
  rational.of(value_of_digits(time else "", 10), value_of_digits(notes, 10))
}

// How many more tuplets these tokens open than they close.
spec fn nesting(tokens: [Token]) -> Int {
  tokens.count(token => token.text == "(") - tokens.count(token => token.text == ")")
}

// Take a tuplet's "(", and any position up to the ")" that matches it.
pub proof fn a_tuplet_scales_just_its_contents(tokens: [Token], open: Int, at: Int) {
  require 0 < open < at <= tokens.size, tokens[open].text == "("
  require every inside in open + 1..at { nesting(tokens[open..inside]) > 0 }

  spec outer = scales_at(tokens, open)
  spec depth = nesting(tokens[open..at])
  claim scales_at(tokens, at).size == outer.size + depth

  // All that's inside has its scale, however deeply it's nested, and those of the outer tuplets.
  claim if depth > 0 {
    (outer + [scale_of(tokens[open - 1].text)]).is_prefix_of(scales_at(tokens, at))
  }

  // What comes after it is scaled as if it had never been there.
  claim if depth == 0 { scales_at(tokens, at) == outer }

  if at > open + 1 { a_tuplet_scales_just_its_contents(tokens, open, at - 1) }
}
