// Why the digits that are written say what they should.
part of notation

proof fn zeros_add_nothing(n: Int, count: Int) {
  require n >= 0
  claim is_digits(repeated_byte('0', count) + decimal(n))
  claim value_of_digits(repeated_byte('0', count) + decimal(n), 10) == n
}

// Rounding down loses nothing from a decimal that ends by then.
proof fn ends_exactly(text: [u8], number: Ratio, read: Digits) {
  require is_decimal(text, read.units, read.places)
  require big.power(10, read.places) % number.bottom() == 0
  require read.units * number.bottom()
    <= number.top() * big.power(10, read.places)
    < (read.units + 1) * number.bottom()
  claim is_exactly(text, number)

  // The bottom divides the power of ten, so rounding down lost nothing.
  times = big.power(10, read.places) / number.bottom()
  prove read.units == number.top() * times
}

proof fn rounds_to_nearest(
  text: [u8],
  number: Ratio,
  read: Digits,
  shifted: Ratio,
  half: Ratio,
  raised: Ratio,
) {
  require is_decimal(text, read.units, read.places), read.places >= 6
  require shifted.is_fraction(number.top() * big.power(10, read.places), number.bottom())
  require half.is_fraction(1, 2)
  require raised.is_fraction(
    half.top() * shifted.bottom() + shifted.top() * half.bottom(),
    half.bottom() * shifted.bottom(),
  )
  require read.units * raised.bottom() <= raised.top() < (read.units + 1) * raised.bottom()
  claim is_about(text, number)

  top = number.top() * big.power(10, read.places)

  // A half is added, and the sum is rounded down.
  ratio.sum_of_fraction(raised, half, 1, 2, shifted)
  ratio.same_fraction(
    raised,
    shifted.bottom() + shifted.top() * 2,
    2 * shifted.bottom(),
    2 * top + number.bottom(),
    2 * number.bottom(),
  )
  floor_of_fraction(read.units, raised, 2 * top + number.bottom(), 2 * number.bottom())
}

proof fn floor_of_fraction(floor: Int, number: Ratio, top: Int, bottom: Int) {
  require number.is_fraction(top, bottom), bottom > 0
  require floor * number.bottom() <= number.top() < (floor + 1) * number.bottom()
  claim floor * bottom <= top < (floor + 1) * bottom
}
