type Bottom = Int where 1 <= it <= 1000

test "equal numbers are ==, however they were written" (top: i16, bottom: Bottom, scale: Bottom) {
  expect fraction(top * scale, bottom * scale) == fraction(top, bottom)
}

test "subtracting undoes adding, and dividing undoes multiplying" (
  a: (Int, Bottom),
  b: (Int, Bottom),
) {
  x = fraction(a.0, a.1)
  y = fraction(b.0, b.1)
  expect x.add(y).sub(y) == x
  if not y.is_zero() { expect x.mul(y).div(y) == x }
}

expect fraction(1, 10).add(fraction(2, 10)) == fraction(3, 10)
expect fraction(1, 2).div(fraction(-3, 4)) == fraction(-2, 3)
expect fraction(-7, 2).floor() == Integer.from_int(-4)
expect fraction(-7, 2).abs() == fraction(7, 2)
expect sum([fraction(1, 2), fraction(1, 3), fraction(1, 6)]) == one()

expect sorted_distinct([one(), fraction(-1, 2), fraction(2, 2), zero()])
  == [fraction(-1, 2), zero(), one()]
