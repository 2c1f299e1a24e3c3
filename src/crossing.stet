// A range that's sure to hold a root, because a polynomial's sign differs at its two ends.
import big { Integer }
import ./poly { Poly }
import ./ratio { Ratio }

pub type Crossing { pub readonly curve: Poly, pub readonly low: Ratio, pub readonly high: Ratio }
  claim @low.is_below(@high)
  claim changes_sign(@curve, @low, @high)

// This counts a root right at an end.
pub fn changes_sign(curve: Poly, low: Ratio, high: Ratio) -> Bool {
  spec first = poly.value_top(curve.coefficients, low)
  spec last = poly.value_top(curve.coefficients, high)
  claim result == (first <= 0 <= last or last <= 0 <= first)

  curve.at(low).sign() * curve.at(high).sign() <= 0
}

// The curve should have just one root in the range, or narrowing may settle on any of them.
pub fn Crossing.new(curve: Poly, low: Ratio, high: Ratio) -> Crossing {
  require low.is_below(high), changes_sign(curve, low, high)

  Crossing { curve, low, high }
}

pub fn Crossing.width(self) -> Ratio { @high.sub(@low) }

pub spec fn Crossing.is_within(self, outer: Crossing) -> Bool {
  @curve == outer.curve and ratio.in_order(outer.low, @low) and ratio.in_order(@high, outer.high)
}

// Keeps the side of x that has the root.
fn Crossing.cut(edit self, x: Ratio) {
  claim every outer: Crossing {
    if (old self).is_within(outer) { @is_within(outer) }
  }

  if not (@low.is_below(x) and x.is_below(@high)) { return }

  // x is inside this range, and so inside any that holds it.
  prove every outer: Crossing {
    if @is_within(outer) {
      ratio.in_order(outer.low, x) and ratio.in_order(x, outer.high)
    }
  } by {
    if @is_within(outer) {
      ratio.order_is_transitive(outer.low, @low, x)
      ratio.order_is_transitive(x, @high, outer.high)
    }
  }

  if changes_sign(@curve, @low, x) { @high = x } else { @low = x }
}

// A range no wider than `width`.
//
// Halving would take a step for each bit, and there may be thousands. So this divides the range
// into 2^bits cells and tries the one where the chord crosses. While that keeps being right, the
// number of bits doubles (Abbott's quadratic interval refinement).
pub fn Crossing.narrowed(self, width: Ratio) -> Crossing {
  require width.sign() > 0
  claim result.is_within(self)
  claim result.width().is_at_most(width)

  var range = self, bits: Size = 2
  while width.is_below(range.width()) {
    cells = ratio.from_integer(Integer.from_int(1).shl(bits))
    cell = range.width().div(cells)
    guess = range.low.add(cell.mul(ratio.from_integer(range.chord_share().mul(cells).floor())))
    range.cut(guess)
    range.cut(guess.add(cell))
    if range.width().is_at_most(cell) {
      bits *= 2
    } else {
      range.cut(range.low.midway_to(range.high))
      bits = max(bits / 2, 2)
    }
  }

  range
}

// How far along the range the straight line between the curve's two ends crosses 0.
fn Crossing.chord_share(self) -> Ratio {
  first = @curve.at(@low)
  if first.is_zero() { first } else { first.div(first.sub(@curve.at(@high))) }
}

// The root, if it's a fraction. Once the curve's coefficients are made whole, such a root's
// denominator divides the leading one, so a narrow enough range leaves a single number to try.
pub fn Crossing.rational_root(self) -> Ratio? {
  claim if result is some(root) { @curve.at(root).is_zero() }

  var leading = ratio.one()
  for coefficient in @curve.normalized().coefficients {
    leading = leading.mul(ratio.from_integer(coefficient.mul(leading).denominator))
  }

  // Narrowing that far is costly, and most curves can be ruled out first.
  cleared = @curve.normalized().scaled(leading).coefficients.map(each => each.numerator)
  if primes.any(prime => rules_out_fractions(cleared, prime)) { return none }
  range = @narrowed(ratio.fraction(1, 2).div(leading))
  candidate = ratio.from_integer(range.high.mul(leading).floor()).div(leading)
  if range.low.is_at_most(candidate) and @curve.at(candidate).is_zero() { candidate } else { none }
}

type Prime = Int where 2 <= it <= 1000

// Each has about one chance in three of ruling a curve out.
const primes: List<Prime> = [101, 103, 107, 109, 113, 127, 131, 137, 139, 149, 151, 157, 163, 167]

// A root that's a fraction is also a root modulo any prime that doesn't divide the leading
// coefficient, since its denominator has an inverse there.
fn rules_out_fractions(coefficients: [Integer], prime: Prime) -> Bool {
  residues = coefficients.map(each => {
    division = each.div_rem_floor(Integer.from_int(prime)) else panic("a prime isn't 0")
    division.remainder.to_int() else panic("a remainder is below its divisor")
  })

  if residues.last() == 0 { return false }
  for x in 0..prime {
    var value = 0
    for residue in reverse residues { value = (value * x + residue) % prime }
    if value == 0 { return false }
  }

  true
}
