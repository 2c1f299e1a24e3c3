import ./ratio { fraction, whole }

fn of_ints(coefficients: [i8]) -> Poly { of(coefficients.map(each => whole(each))) }

test "sums and products have the right value everywhere" (a: [i8; 4], b: [i8; 3], thirds: i8) {
  (p, q, x) = (of_ints(a), of_ints(b), fraction(thirds, 3))
  expect p.add(q).at(x) == p.at(x).add(q.at(x))
  expect p.sub(q).at(x) == p.at(x).sub(q.at(x))
  expect p.mul(q).at(x) == p.at(x).mul(q.at(x))
}

test "derivatives follow the product rule" (a: [i8; 4], b: [i8; 3]) {
  (p, q) = (of_ints(a), of_ints(b))
  expect p.mul(q).derivative() == p.derivative().mul(q).add(p.mul(q.derivative()))
}

expect of_ints([1, 2, 3]).at(whole(10)) == whole(321)
expect of_ints([1, 2, 3]).derivative() == of_ints([2, 6])
expect of_ints([1, 2]).sub(of_ints([1, 2])).is_zero()
expect shifted_power(whole(2), 3) == of_ints([-8, 12, -6, 1])
expect of_ints([-8, 1, 0, -2]).written() == ["-2 x^3", "+ x", "- 8"]

test "long division leaves a remainder of lower degree" (a: [i8; 6], b: [i8; 3]) {
  (p, q) = (of_ints(a), of_ints(b))
  if q.is_zero() { return }
  (quotient, remainder) = p.divided_by(q)
  expect quotient.mul(q).add(remainder) == p and remainder.degree() < q.degree()
}

expect shifted_power(whole(2), 3).mul(of_ints([0, 5])).without_repeats() == of_ints([0, -2, 1])
expect of_ints([-1, 0, 1]).common_factor(of_ints([2, 4, 2])).degree() == 1
