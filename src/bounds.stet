// Arithmetic on a number that's only known to lie between two fractions.
import ./fractions { Fraction, at_most, is_between, of }
import ./poly { Poly, value_of }
import ./ratio { Ratio }

pub data Bounds { low: Ratio, high: Ratio }

pub spec fn Bounds.has(self, number: Fraction) -> Bool { is_between(of(@low), number, of(@high)) }

pub fn Bounds.neg(self) -> Bounds {
  claim every number: Fraction { @has(number) == result.has(number.neg()) }

  Bounds { low: @high.neg(), high: @low.neg() }
}

// Bounds on the number's size, or none if its sign isn't settled.
pub fn Bounds.abs(self) -> Bounds? {
  claim if result is some(sizes) {
    every number: Fraction {
      if @has(number) { sizes.has(number.abs()) }
    }
  }

  if @low.sign() > 0 { self } else if @high.sign() < 0 { @neg() } else { none }
}

// Bounds on all of the curve's values for an x within these bounds.
pub fn Bounds.through(self, curve: Poly) -> Bounds {
  claim every x: Ratio {
    if @has(of(x)) { result.has(value_of(curve.coefficients, x)) }
  }

  var value = Bounds { low: ratio.zero(), high: ratio.zero() }
  for power, coefficient in reverse curve.coefficients {
    invariant every x: Ratio {
      if @has(of(x)) { value.has(value_of(curve.coefficients[power..], x)) }
    }

    product = value.mul(self)
    sum = product.add(coefficient)
    prove every x: Ratio {
      if @has(of(x)) { sum.has(value_of(curve.coefficients[power..], x)) }
    } by {
      rest = value_of(curve.coefficients[power + 1..], x)
      prove product.has(rest.times(of(x)))
      prove value_of(curve.coefficients[power..], x) == rest.times(of(x)).plus(of(coefficient))
    }

    value = sum
  }

  value
}

fn Bounds.add(self, added: Ratio) -> Bounds {
  claim every number: Fraction {
    if @has(number) { result.has(number.plus(of(added))) }
  }

  sum = Bounds { low: @low.add(added), high: @high.add(added) }
  prove every number: Fraction {
    if @has(number) { sum.has(number.plus(of(added))) }
  } by {
    fractions.adding_keeps_order(of(@low), number, of(added))
    fractions.adding_keeps_order(number, of(@high), of(added))
    fractions.is_transitive(of(sum.low), of(@low).plus(of(added)), number.plus(of(added)))
    fractions.is_transitive(number.plus(of(added)), of(@high).plus(of(added)), of(sum.high))
  }

  sum
}

// A product is lowest and highest where both numbers are at an end of their bounds.
fn Bounds.mul(self, other: Bounds) -> Bounds {
  claim every a: Fraction {
    every b: Fraction {
      if @has(a) and other.has(b) { result.has(a.times(b)) }
    }
  }

  (first, second) = (other.scaled(@low), other.scaled(@high))
  product = first.joined(second)
  prove every a: Fraction {
    every b: Fraction {
      if @has(a) and other.has(b) { product.has(a.times(b)) }
    }
  } by {
    fractions.multiple_is_between(of(@low), a, of(@high), b, of(product.low), of(product.high))
  }

  product
}

fn Bounds.scaled(self, factor: Ratio) -> Bounds {
  claim every number: Fraction {
    if @has(number) { result.has(number.times(of(factor))) }
  }

  (first, last) = (@low.mul(factor), @high.mul(factor))
  product = if factor.sign() < 0 {
    Bounds { low: last, high: first }
  } else {
    Bounds { low: first, high: last }
  }

  prove every number: Fraction {
    if @has(number) { product.has(number.times(of(factor))) }
  } by {
    fractions.multiplying_keeps_or_turns_order(of(@low), number, of(factor))
    fractions.multiplying_keeps_or_turns_order(number, of(@high), of(factor))
    (under, over) = if factor.top() < 0 { (@high, @low) } else { (@low, @high) }
    fractions.is_transitive(of(product.low), of(under).times(of(factor)), number.times(of(factor)))
    fractions.is_transitive(number.times(of(factor)), of(over).times(of(factor)), of(product.high))
  }

  product
}

fn Bounds.joined(self, other: Bounds) -> Bounds {
  claim every number: Fraction {
    if @has(number) or other.has(number) { result.has(number) }
  }

  both = Bounds { low: ratio.lower(@low, other.low), high: ratio.higher(@high, other.high) }
  prove every number: Fraction {
    if @has(number) or other.has(number) { both.has(number) }
  } by {
    part = if @has(number) { self } else { other }
    fractions.is_transitive(of(both.low), of(part.low), number)
    fractions.is_transitive(number, of(part.high), of(both.high))
  }

  both
}
