// Numbers as people write and read them.
part proofs/notation

import big { Integer, Nat }
import system
import ./ratio { Ratio }

// A rounded number has at least this many decimal places, and this many significant digits.
const digits = 6

pub spec fn is_digits(text: [u8]) -> Bool {
  text.size > 0 and every c in text { '0' <= c <= '9' }
}

// Whether the text is a decimal with so many places, which reads as `units` without its point.
pub spec fn is_decimal(text: [u8], units: Int, places: Int) -> Bool {
  if units >= 0 { return is_unsigned(text, units, places) }
  text.size > 0 and text[0] == '-' and is_unsigned(text[1..], -units, places)
}

pub spec fn is_unsigned(text: [u8], units: Int, places: Int) -> Bool {
  if places == 0 {
    return is_digits(text) and value_of_digits(text, 10) == units
  }

  point = text.size - places - 1
  places > 0
    and point > 0
    and text[point] == '.'
    and is_digits(text[..point] + text[point + 1..])
    and value_of_digits(text[..point] + text[point + 1..], 10) == units
}

// The number `units / 10^places`.
pub spec data Digits { units: Int, places: Int }

// Whether the text is this very number, as a fraction or as a decimal.
pub spec fn is_exactly(text: [u8], number: Ratio) -> Bool {
  text == signed_decimal(number.top()) + "/" + signed_decimal(number.bottom()) or any read: Digits {
    is_decimal(text, read.units, read.places)
      and number.is_fraction(read.units, big.power(10, read.places))
  }
}

// Whether the text has at least six decimal places, and is the number rounded to the last one.
pub spec fn is_about(text: [u8], number: Ratio) -> Bool {
  any read: Digits {
    is_decimal(text, read.units, read.places) and read.places >= 6 and is_rounded(read, number)
  }
}

// Whether the digits are the nearest to the number, or the further from 0 of two that are as near.
pub spec fn is_rounded(read: Digits, number: Ratio) -> Bool {
  low = (2 * read.units - 1) * number.bottom()
  high = (2 * read.units + 1) * number.bottom()
  twice = 2 * number.top() * big.power(10, read.places)
  if number.top() < 0 { low < twice <= high } else { low <= twice < high }
}

// Reads a decimal such as -2.5 or 2.1e8, or a fraction such as 10/3.
pub fn read(word: Str) -> Ratio? {
  if word.strip_prefix("-") is some(rest) { return read_unsigned(rest).map(size => size.neg()) }
  read_unsigned(word.trim_prefix("+"))
}

fn read_unsigned(word: Str) -> Ratio? {
  (top, some(bottom)) = word.cut('/') else return read_scientific(word.lower_ascii())
  divisor = try read_decimal(bottom)
  if divisor.is_zero() { return none }
  (try read_decimal(top)).div(divisor)
}

// An exponent has one or two digits, so that a short word can't ask for a vast number.
fn read_scientific(word: Str) -> Ratio? {
  (front, some(back)) = word.cut('e') else return read_decimal(word)
  mantissa = try read_decimal(front)
  exponent = try back.to_int()
  if not -99 <= exponent <= 99 { return none }
  mantissa.mul(power_of_ten(exponent))
}

fn read_decimal(word: Str) -> Ratio? {
  (before, after) = word.cut('.')
  decimals = after else ""
  units = try Nat.parse_decimal("{before}{decimals}", system.no_limit)
  ratio.from_integer(units.to_integer()).mul(power_of_ten(-decimals.size))
}

pub fn power_of_ten(exponent: Int) -> Ratio {
  claim if exponent >= 0 {
    result.top() == big.power(10, exponent) and result.bottom() == 1
  }

  power = ratio.from_integer(Integer.from_int(10).pow(exponent.abs()))
  if exponent < 0 { ratio.one().div(power) } else { power }
}

// Writes a decimal if one is exact, and otherwise a fraction.
pub fn exact(number: Ratio) -> Text {
  claim is_exactly(result, number)

  places =
    places_to_end(number) else return "{number.numerator.decimal()}/{number.denominator.decimal()}"
  units = number.floor_at(places)
  text = fixed(units, places)
  proof ends_exactly(text, number, Digits { units: units.value(), places })
  text
}

// The same, but with a fraction in parentheses, to stand before whatever it multiplies.
pub fn factor(number: Ratio) -> Text {
  text = exact(number)
  if text.has('/') { "({text})" } else { text }
}

// The nearest short decimal, or none if `exact` already writes a decimal that's as short.
pub fn about(number: Ratio) -> Text? {
  claim if result is some(text) { is_about(text, number) }

  places = places_to_show(number)
  if places_to_end(number) is some(needed) and needed <= places { return none }
  units = number.round_at(places)
  text = fixed(units, places)
  text
}

// How many decimal places a rounded form of this number gets.
pub fn places_to_show(number: Ratio) -> Size {
  claim result >= digits

  if number.is_zero() { return digits }
  enough = power_of_ten(digits - 1)
  var places: Size = digits
  while number.abs().mul(power_of_ten(places)).is_below(enough) { places += 1 }
  places
}

// How many places the number's decimal has, or none if it never ends.
fn places_to_end(number: Ratio) -> Size? {
  claim if result is some(places) { big.power(10, places) % number.bottom() == 0 }

  var rest = number.denominator.magnitude, places: Size = 0
  spec var spare = 1
  loop {
    invariant big.power(10, places) * rest.value() == spare * number.bottom()

    if rest.to_u64() == 1 { return places }
    common = common_with_ten(rest)
    if common == 1 { return none }
    rest = divided(rest, common).quotient
    spec spare *= 10 / Int(common)
    places += 1
  }
}

// The library's gcd isn't proved, so this goes by the last digit.
fn common_with_ten(n: Nat) -> u64 {
  claim result is 1 | 2 | 5 | 10 and n.value() % Int(result) == 0

  match divided(n, 10).remainder.to_u64() else panic("it's one digit") {
    0 => 10
    5 => 5
    2 | 4 | 6 | 8 => 2
    else => 1
  }
}

fn divided(n: Nat, divisor: u64) -> big.NatDivision {
  n.div_rem(Nat.from_u64(divisor)) else panic("a divisor of ten isn't 0")
}

// Writes `units / 10^places`.
pub fn fixed(units: Integer, places: Size) -> Text {
  claim is_decimal(result, units.value(), places)

  size = unsigned(units.magnitude, places)
  if units.negative { "-{size}" } else { size }
}

fn unsigned(units: Nat, places: Size) -> Text {
  claim is_unsigned(result, units.value(), places)

  padded = units.decimal().pad_start(places + 1, '0')
  proof zeros_add_nothing(units.value(), places + 1 - decimal(units.value()).char_count())
  if places == 0 { return padded }
  point = padded.size - places
  text = "{padded[..point]}.{padded[point..]}"
  text
}

// Writes a sum such as `3 x - 2`. Each part is a coefficient and what it multiplies, which is
// empty for a plain number. The parts come back signed, so that a line can break between them.
pub fn signed_parts(parts: [(Ratio, Text)]) -> List<Text> {
  var written = List<Text>()
  for (coefficient, name) in parts {
    if coefficient.is_zero() { continue }
    size = coefficient.abs()
    body = if name.is_empty() {
      exact(size)
    } else if size == ratio.one() {
      name
    } else {
      "{factor(size)} {name}"
    }

    written.push(match (written.is_empty(), coefficient.sign() < 0) {
      (true, false) => body
      (true, true) => "-{body}"
      (false, false) => "+ {body}"
      (false, true) => "- {body}"
    })
  }

  if written.is_empty() { ["0"] } else { written }
}
