import ./notation
import ./ratio { fraction, whole }

type Small = Int where -6 <= it <= 6
type Square = Int where 0 <= it <= 9

fn of_ints(coefficients: [Int]) -> Poly { poly.of(coefficients.map(each => whole(each))) }

fn square_root(square: Ratio) -> Real {
  roots(poly.of([square.neg(), whole(0), whole(1)]), whole(0), whole(100))[0]
}

fn float_of(number: Real) -> F64 {
  low = number.bounds(notation.power_of_ten(-12)).low
  low.numerator.divide_to_float(low.denominator) else panic("it's small")
}

test "the roots are those that a polynomial was built from" (a: Small, b: Small, square: Square) {
  curve = of_ints([-a, 3]).mul(of_ints([-b, 3])).mul(of_ints([-square, 0, 1]))
  all = [F64(a) / 3.0, F64(b) / 3.0, F64(square).sqrt(), 0.0 - F64(square).sqrt()]
  var expected = all.filter(x => -1.0 <= x <= 2.0).sorted_by(x => x)
  expected.dedup()
  found = roots(curve, whole(-1), whole(2))
  expect found.size == expected.size
  for i, root in found {
    expect (float_of(root) - expected[i]).abs() < 1e-9
    expect (root is :exact(_)) == ((expected[i] * 3.0).round() == expected[i] * 3.0)
  }
}

test "a value at an irrational place agrees with floats" (curve: [Small; 6], which: Square) {
  // This has four irrational roots.
  x = roots(of_ints([1, 1, -5, 0, 1]), whole(-9), whole(9))[which % 4]
  var expected = 0.0
  for coefficient in reverse curve { expected = expected * float_of(x) + F64(coefficient) }
  expect (float_of(x.through(of_ints(curve.map(n => Int(n))))) - expected).abs() < 1e-6
}

test "a value at an irrational place can be exact" {
  expect square_root(whole(2)).through(of_ints([1, 0, 3])) == :exact(whole(7))
  expect square_root(whole(2)).through(of_ints([5])) == :exact(whole(5))
}

test "equal numbers from different curves tie, and a hair's difference doesn't" {
  doubled = square_root(whole(2)).through(of_ints([0, 2]))
  from_cubic = roots(of_ints([-8, 0, 1]).mul(of_ints([7, 1])), whole(1), whole(3))[0]
  hair = notation.power_of_ten(-80)
  expect doubled.compare(from_cubic) == 0
  expect doubled.compare(square_root(whole(8).add(hair))) == -1
  expect doubled.compare(square_root(whole(8).sub(hair))) == 1
  expect doubled.compare(:exact(fraction(2_828_427_125, 1_000_000_000))) == -1
}

test "a value isn't mistaken for the one at another root, however close they are" {
  side = each(1, -1)
  hair = notation.power_of_ten(-30).mul(whole(side))
  curve = poly.of([whole(0), hair, whole(1)])
  expect square_root(whole(2)).through(curve).compare(:exact(whole(2))) == side
}

test "two roots of one curve differ, however close they are" {
  hair = notation.power_of_ten(-80)
  curve = poly.shifted_power(whole(1), 2).sub(poly.constant(hair.mul(whole(2))))
  found = roots(curve, whole(0), whole(3))
  expect found.size == 2 and found[0].compare(found[1]) == -1
}

expect roots(of_ints([1, 0, 1]), whole(-9), whole(9)).is_empty()
expect roots(of_ints([3]), whole(-9), whole(9)).is_empty()
