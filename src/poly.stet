// Polynomials in x, with exact coefficients.
import ./fractions { Fraction }
import ./notation
import ./ratio { Ratio }

// The constant comes first, and the last coefficient is never 0, so `==` compares polynomials.
pub type Poly { pub readonly coefficients: List<Ratio> }
  claim if @coefficients.last() is some(leading) { leading.top() != 0 }

pub fn of(take coefficients: List<Ratio>) -> Poly {
  claim result.coefficients.is_prefix_of(old coefficients)
  claim every i in result.coefficients.size..(old coefficients).size {
    (old coefficients)[i].top() == 0
  }

  while coefficients.last() is some(last) and last.is_zero() { _ = coefficients.pop() }
  Poly { coefficients }
}

pub fn zero() -> Poly { of([]) }
pub fn constant(value: Ratio) -> Poly { of([value]) }

// The polynomial (x - start)^power.
pub fn shifted_power(start: Ratio, power: Size) -> Poly {
  var product = constant(ratio.one())
  for _ in 0..power { product = product.mul(of([start.neg(), ratio.one()])) }
  product
}

pub fn Poly.is_zero(self) -> Bool { @coefficients.is_empty() }

// The highest power, which is -1 for the zero polynomial.
pub fn Poly.degree(self) -> Int { @coefficients.size - 1 }

pub fn Poly.coefficient(self, power: Size) -> Ratio {
  if power < @coefficients.size { @coefficients[power] } else { ratio.zero() }
}

// A polynomial's value is its constant plus x times the value of the rest. These are the top and
// the bottom of that fraction, with nothing canceled.
pub spec fn value_top(coefficients: [Ratio], x: Ratio) -> Int {
  first = coefficients.first() else return 0
  first.top() * x.bottom() * value_bottom(coefficients[1..], x)
    + first.bottom() * x.top() * value_top(coefficients[1..], x)
}

pub spec fn value_bottom(coefficients: [Ratio], x: Ratio) -> Int {
  claim result > 0

  first = coefficients.first() else return 1
  first.bottom() * x.bottom() * value_bottom(coefficients[1..], x)
}

pub spec fn value_of(coefficients: [Ratio], x: Ratio) -> Fraction {
  Fraction { top: value_top(coefficients, x), bottom: value_bottom(coefficients, x) }
}

pub fn Poly.at(self, x: Ratio) -> Ratio {
  claim result.is_fraction(value_top(@coefficients, x), value_bottom(@coefficients, x))

  var value = ratio.zero()
  for power, coefficient in reverse @coefficients {
    // So far, this is the value of the polynomial that the higher coefficients make.
    invariant value.is_fraction(
      value_top(@coefficients[power..], x),
      value_bottom(@coefficients[power..], x),
    )

    spec rest = @coefficients[power + 1..]
    spec top = value_top(rest, x)
    spec bottom = value_bottom(rest, x)
    product = value.mul(x)
    proof ratio.product_of_fraction(product, value, top, bottom, x)
    value = product.add(coefficient)
    proof ratio.sum_of_fraction(value, product, top * x.top(), bottom * x.bottom(), coefficient)
  }

  value
}

pub fn Poly.add(self, other: Poly) -> Poly {
  size = max(@coefficients.size, other.coefficients.size)
  of(List.filled_by(size, power => @coefficient(power).add(other.coefficient(power))))
}

pub fn Poly.neg(self) -> Poly { of(@coefficients.map(each => each.neg())) }
pub fn Poly.sub(self, other: Poly) -> Poly { @add(other.neg()) }
pub fn Poly.scaled(self, factor: Ratio) -> Poly { of(@coefficients.map(each => each.mul(factor))) }

pub fn Poly.mul(self, other: Poly) -> Poly {
  var product = List.filled(@coefficients.size + other.coefficients.size, ratio.zero())
  for i, left in @coefficients {
    for j, right in other.coefficients { product[i + j] = product[i + j].add(left.mul(right)) }
  }

  of(product)
}

// Whether each term c x^n of the other has become n c x^(n - 1) in this one.
pub spec fn Poly.is_derivative_of(self, other: Poly) -> Bool {
  @coefficients.size <= max(other.coefficients.size - 1, 0)
    and every n in 1..other.coefficients.size {
      term = other.coefficients[n]
      if n <= @coefficients.size {
        @coefficients[n - 1].is_fraction(n * term.top(), term.bottom())
      } else {
        term.top() == 0
      }
    }
}

pub fn Poly.derivative(self) -> Poly {
  claim result.is_derivative_of(self)

  size = max(@degree(), 0)
  of(List.filled_by(size, power => @coefficients[power + 1].mul(ratio.whole(power + 1))))
}

// The quotient and the remainder of long division.
pub fn Poly.divided_by(self, divisor: Poly) -> (Poly, Poly) {
  require not divisor.is_zero()

  degree = divisor.degree()
  var rest = copy @coefficients
  var quotient = List.filled(max(rest.size - degree, 0), ratio.zero())
  for power in reverse 0..quotient.size {
    quotient[power] = rest[power + degree].div(divisor.coefficients[degree])
    for i, each in divisor.coefficients {
      rest[power + i] = rest[power + i].sub(each.mul(quotient[power]))
    }
  }

  (of(quotient), of(rest))
}

pub fn Poly.remainder(self, divisor: Poly) -> Poly { @divided_by(divisor).1 }

// The same roots and signs, with a leading coefficient of 1 or -1.
pub fn Poly.normalized(self) -> Poly {
  leading = @coefficients.last() else return self
  @scaled(ratio.one().div(leading.abs()))
}

// The polynomial whose roots are those that the two share, with a leading coefficient of 1.
pub fn Poly.common_factor(self, other: Poly) -> Poly {
  var pair = (self, other)
  while not pair.1.is_zero() { pair = (pair.1, pair.0.remainder(pair.1).normalized()) }
  factor = pair.0.normalized()
  if factor.coefficients.last() == ratio.whole(-1) { factor.neg() } else { factor }
}

// The same roots, but each only once, so that the sign changes at every one.
pub fn Poly.without_repeats(self) -> Poly {
  require not @is_zero()

  @divided_by(@common_factor(@derivative())).0.normalized()
}

// The parts of the written polynomial, from the highest power down.
pub fn Poly.written(self) -> List<Text> {
  var parts = List<(Ratio, Text)>()
  for power, coefficient in reverse @coefficients { parts.push((coefficient, power_of_x(power))) }
  notation.signed_parts(parts)
}

// How a power of x is written after its coefficient.
pub table power_of_x(power: Size) -> Text {
  0    => ""
  1    => "x"
  else => "x^{power}"
}
