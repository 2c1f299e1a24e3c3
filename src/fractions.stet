// Fractions as proofs use them: of any size, and with nothing canceled. None of this ever runs.
import ./ratio { Ratio }

pub spec data Fraction { top: Int, bottom: Int } where bottom > 0

pub spec fn of(number: Ratio) -> Fraction {
  Fraction { top: number.top(), bottom: number.bottom() }
}

pub spec fn Fraction.neg(self) -> Fraction { Fraction { top: -@top, bottom: @bottom } }

pub spec fn Fraction.abs(self) -> Fraction {
  if @top < 0 { @neg() } else { self }
}

pub spec fn Fraction.plus(self, other: Fraction) -> Fraction {
  Fraction { top: @top * other.bottom + other.top * @bottom, bottom: @bottom * other.bottom }
}

pub spec fn Fraction.times(self, other: Fraction) -> Fraction {
  Fraction { top: @top * other.top, bottom: @bottom * other.bottom }
}

pub spec fn at_most(low: Fraction, high: Fraction) -> Bool {
  low.top * high.bottom <= high.top * low.bottom
}

pub spec fn is_between(low: Fraction, number: Fraction, high: Fraction) -> Bool {
  at_most(low, number) and at_most(number, high)
}

pub proof fn is_transitive(a: Fraction, b: Fraction, c: Fraction) {
  claim if at_most(a, b) and at_most(b, c) { at_most(a, c) }
}

pub proof fn adding_keeps_order(low: Fraction, high: Fraction, added: Fraction) {
  require at_most(low, high)
  claim at_most(low.plus(added), high.plus(added))
}

pub proof fn multiplying_keeps_or_turns_order(low: Fraction, high: Fraction, factor: Fraction) {
  require at_most(low, high)
  claim if factor.top >= 0 { at_most(low.times(factor), high.times(factor)) }
  claim if factor.top <= 0 { at_most(high.times(factor), low.times(factor)) }

  rise = high.top * low.bottom - low.top * high.bottom

  // The difference between the two takes the sign of the factor.
  prove if factor.top >= 0 { rise * (factor.top * factor.bottom) >= 0 }
  prove if factor.top <= 0 { rise * (factor.top * factor.bottom) <= 0 }
}

// If the multiples of both ends of a range lie between two numbers, so do those of all the rest.
pub proof fn multiple_is_between(
  low: Fraction,
  number: Fraction,
  high: Fraction,
  factor: Fraction,
  least: Fraction,
  most: Fraction,
) {
  require is_between(low, number, high)
  require is_between(least, low.times(factor), most), is_between(least, high.times(factor), most)
  claim is_between(least, number.times(factor), most)

  multiplying_keeps_or_turns_order(low, number, factor)
  multiplying_keeps_or_turns_order(number, high, factor)
  (under, over) = if factor.top >= 0 { (low, high) } else { (high, low) }

  // One end's multiple is between `least` and the number's.
  is_transitive(least, under.times(factor), number.times(factor))

  // And the same from above.
  is_transitive(number.times(factor), over.times(factor), most)
}
