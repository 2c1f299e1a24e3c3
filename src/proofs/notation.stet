// Why the digits that are written say what they should.
part of notation

proof fn zeros_add_nothing(n: Int, count: Int) {
  require n >= 0
  claim is_digits(repeated_byte('0', count) + decimal(n))
  claim value_of_digits(repeated_byte('0', count) + decimal(n), 10) == n
}

// Rounding down loses nothing from a decimal that ends by then.
proof fn ends_exactly(text: [u8], number: Ratio, read: Digits) {
  require is_decimal(text, read.units, read.places)
  require big.power(10, read.places) % number.bottom() == 0
  require read.units * number.bottom()
    <= number.top() * big.power(10, read.places)
    < (read.units + 1) * number.bottom()
  claim is_exactly(text, number)

  // The bottom divides the power of ten, so rounding down lost nothing.
  times = big.power(10, read.places) / number.bottom()
  prove read.units == number.top() * times
}
