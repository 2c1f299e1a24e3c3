import ./notation
import ./ratio { fraction, whole }

type Positive = Int where 1 <= it <= 1_000_000

fn root_of(square: Ratio) -> Crossing {
  Crossing(poly.of([square.neg(), whole(0), whole(1)]), whole(0), square.add(whole(1)))
}

test "a square root is narrowed to a thousand places" {
  range = root_of(whole(2)).narrowed(notation.power_of_ten(-1000))
  expect range.width().is_at_most(notation.power_of_ten(-1000))
  expect range.low.mul(range.low).is_below(whole(2))
    and whole(2).is_below(range.high.mul(range.high))
}

test "a root is a fraction just when it should be" (top: Positive, bottom: Positive) {
  number = fraction(top, bottom)
  expect root_of(number.mul(number)).rational_root() == number
  expect root_of(number.mul(number).mul(whole(2))).rational_root() is none
}

test "a fraction just outside the range isn't taken for the root" {
  curve = poly.of([whole(-2), whole(0), whole(1)]).mul(poly.shifted_power(whole(1), 1))
  expect Crossing(curve, fraction(5, 4), fraction(3, 2)).rational_root() is none
}

fn planted(root: Ratio, others: [i16]) -> Crossing {
  // This factor is never 0, so the root is the only one.
  other = poly.of(others.map(each => whole(each)))
  factor = other.mul(other).add(poly.constant(whole(1)))
  Crossing(poly.shifted_power(root, 1).mul(factor), root.sub(whole(1)), root.add(whole(2)))
}

test "no prime rules out a root that's a fraction" (top: i32, bottom: Positive, others: [i16; 3]) {
  expect planted(fraction(top, bottom), others).rational_root() == fraction(top, bottom)
}

test "nor does one that divides its denominator" {
  root = fraction(1, primes[each(0..14)])
  expect planted(root, [each(0, 1, 2), 1]).rational_root() == root
}
