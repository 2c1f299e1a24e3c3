// Exact fractions of any size. Every number in a solution is one of these, and never a float.
import big { Integer }

// A fraction in lowest terms, so `==` compares values.
pub type Ratio { pub readonly numerator: Integer, pub readonly denominator: Integer }
  claim @denominator.value() > 0

pub spec fn Ratio.top(self) -> Int { @numerator.value() }
pub spec fn Ratio.bottom(self) -> Int { @denominator.value() }

// Whether this is the number `top / bottom`.
pub spec fn Ratio.is_fraction(self, top: Int, bottom: Int) -> Bool {
  @top() * bottom == top * @bottom()
}

// The order of fractions, for claims.
pub spec fn in_order(low: Ratio, high: Ratio) -> Bool {
  low.top() * high.bottom() <= high.top() * low.bottom()
}

// How far `high` is above `low`, times both of their bottoms.
pub spec fn gap(low: Ratio, high: Ratio) -> Int {
  high.top() * low.bottom() - low.top() * high.bottom()
}

pub proof fn order_is_transitive(a: Ratio, b: Ratio, c: Ratio) {
  require in_order(a, b), in_order(b, c)
  claim in_order(a, c)
}

pub fn whole(n: Int) -> Ratio {
  claim result.top() == n and result.bottom() == 1

  from_integer(Integer.from_int(n))
}

pub fn zero() -> Ratio { whole(0) }
pub fn one() -> Ratio { whole(1) }

pub fn from_integer(take n: Integer) -> Ratio {
  claim result.top() == (old n).value() and result.bottom() == 1

  Ratio { numerator: n, denominator: Integer.from_int(1) }
}

pub fn fraction(top: Int, bottom: Int) -> Ratio {
  require bottom > 0
  claim result.is_fraction(top, bottom)

  reduced(Integer.from_int(top), Integer.from_int(bottom))
}

fn reduced(top: Integer, bottom: Integer) -> Ratio {
  proved require bottom.value() > 0
  claim result.is_fraction(top.value(), bottom.value())

  common = top.magnitude.gcd(bottom.magnitude).to_integer()
  Ratio { numerator: exact_quotient(top, common), denominator: exact_quotient(bottom, common) }
}

// The library's gcd isn't proved, so this checks that nothing is left over.
fn exact_quotient(n: Integer, divisor: Integer) -> Integer {
  claim divisor.value() != 0 and result.value() * divisor.value() == n.value()

  division = n.div_rem_floor(divisor) else panic("a common divisor isn't 0")
  if not division.remainder.is_zero() { panic("a common divisor leaves no remainder") }
  division.quotient
}

pub fn Ratio.add(self, other: Ratio) -> Ratio {
  claim result.is_fraction(
    @top() * other.bottom() + other.top() * @bottom(),
    @bottom() * other.bottom(),
  )

  top = @numerator.mul(other.denominator).add(other.numerator.mul(@denominator))
  reduced(top, @denominator.mul(other.denominator))
}

pub fn Ratio.neg(self) -> Ratio {
  claim result.top() == -@top() and result.bottom() == @bottom()

  Ratio { numerator: @numerator.neg(), denominator: @denominator }
}

pub fn Ratio.sub(self, other: Ratio) -> Ratio {
  claim result.is_fraction(
    @top() * other.bottom() - other.top() * @bottom(),
    @bottom() * other.bottom(),
  )

  @add(other.neg())
}

pub fn Ratio.mul(self, other: Ratio) -> Ratio {
  claim result.is_fraction(@top() * other.top(), @bottom() * other.bottom())

  reduced(@numerator.mul(other.numerator), @denominator.mul(other.denominator))
}

pub fn Ratio.div(self, other: Ratio) -> Ratio {
  require not other.is_zero()
  claim result.is_fraction(@top() * other.bottom(), @bottom() * other.top())

  top = @numerator.mul(other.denominator)
  bottom = @denominator.mul(other.numerator)
  if other.sign() < 0 { reduced(top.neg(), bottom.neg()) } else { reduced(top, bottom) }
}

pub fn Ratio.is_zero(self) -> Bool {
  claim result == (@top() == 0)

  @numerator.is_zero()
}

pub fn Ratio.sign(self) -> Int {
  claim result == if @top() < 0 { -1 } else if @top() == 0 { 0 } else { 1 }

  if @is_zero() { 0 } else if @numerator.negative { -1 } else { 1 }
}

pub fn Ratio.abs(self) -> Ratio {
  if @sign() < 0 { @neg() } else { self }
}

pub fn Ratio.is_below(self, other: Ratio) -> Bool {
  claim result == (@top() * other.bottom() < other.top() * @bottom())

  @numerator.mul(other.denominator).compare(other.numerator.mul(@denominator)) < 0
}

// The same as `==`, for code that's proved. That fractions are in lowest terms is only tested.
pub fn Ratio.equals(self, other: Ratio) -> Bool {
  claim result == (gap(self, other) == 0)

  @numerator.mul(other.denominator).compare(other.numerator.mul(@denominator)) == 0
}

pub fn Ratio.is_at_most(self, other: Ratio) -> Bool { not other.is_below(self) }

pub fn Ratio.midway_to(self, other: Ratio) -> Ratio { @add(other).div(whole(2)) }

// This number rounded down to so many decimal places, in units of the last one.
pub fn Ratio.floor_at(self, places: Size) -> Integer {
  claim result.value() * @bottom()
    <= @top() * big.power(10, places)
    < (result.value() + 1) * @bottom()

  shifted = @numerator.mul(Integer.from_int(10).pow(places))
  (shifted.div_rem_floor(@denominator) else panic("a denominator isn't 0")).quotient
}

// The same, but to the nearest, with a half rounded away from 0.
pub fn Ratio.round_at(self, places: Size) -> Integer {
  shifted = @numerator.mul(Integer.from_int(10).pow(places))
  shifted.div_rounded(@denominator, :half_up) else panic("a denominator isn't 0")
}

// The greatest whole number that isn't above this one.
pub fn Ratio.floor(self) -> Integer {
  claim result.value() * @bottom() <= @top() < (result.value() + 1) * @bottom()

  (@numerator.div_rem_floor(@denominator) else panic("a denominator isn't 0")).quotient
}

pub fn lower(a: Ratio, b: Ratio) -> Ratio {
  if b.is_below(a) { b } else { a }
}

pub fn higher(a: Ratio, b: Ratio) -> Ratio {
  if a.is_below(b) { b } else { a }
}

pub fn sum(numbers: [Ratio]) -> Ratio {
  var total = zero()
  for number in numbers { total = total.add(number) }
  total
}

// The different numbers of a list, from the lowest up.
pub fn sorted_distinct(take numbers: List<Ratio>) -> List<Ratio> {
  numbers.sort_with((a, b) => a.is_below(b))
  numbers.dedup()
  numbers
}

// A product doesn't depend on how its first number is written as a fraction.
pub proof fn product_of_fraction(product: Ratio, a: Ratio, top: Int, bottom: Int, b: Ratio) {
  require a.is_fraction(top, bottom)
  require product.is_fraction(a.top() * b.top(), a.bottom() * b.bottom())
  claim product.is_fraction(top * b.top(), bottom * b.bottom())
}

// Nor does a sum.
pub proof fn sum_of_fraction(total: Ratio, a: Ratio, top: Int, bottom: Int, b: Ratio) {
  require a.is_fraction(top, bottom)
  require total.is_fraction(a.top() * b.bottom() + b.top() * a.bottom(), a.bottom() * b.bottom())
  claim total.is_fraction(top * b.bottom() + b.top() * bottom, bottom * b.bottom())
}

// Nor does a quotient.
pub proof fn quotient_of_fraction(quotient: Ratio, a: Ratio, top: Int, bottom: Int, b: Ratio) {
  require a.is_fraction(top, bottom)
  require quotient.is_fraction(a.top() * b.bottom(), a.bottom() * b.top())
  claim quotient.is_fraction(top * b.bottom(), bottom * b.top())
}

pub proof fn product_is_zero(a: Int, b: Int) { claim (a * b == 0) == (a == 0 or b == 0) }
