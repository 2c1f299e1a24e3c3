// Numbers as people write and read them.
import big { Integer, Nat }
import system
import ./ratio { Ratio }

// A rounded number has at least this many decimal places, and this many significant digits.
const digits = 6

// Reads a decimal such as -2.5 or 2.1e8, or a fraction such as 10/3.
pub fn read(word: Str) -> Ratio? {
  if word.strip_prefix("-") is some(rest) { return read_unsigned(rest).map(size => size.neg()) }
  read_unsigned(word.trim_prefix("+"))
}

fn read_unsigned(word: Str) -> Ratio? {
  (top, some(bottom)) = word.cut('/') else return read_scientific(word.lower_ascii())
  divisor = try read_decimal(bottom)
  if divisor.is_zero() { return none }
  (try read_decimal(top)).div(divisor)
}

// An exponent has one or two digits, so that a short word can't ask for a vast number.
fn read_scientific(word: Str) -> Ratio? {
  (front, some(back)) = word.cut('e') else return read_decimal(word)
  mantissa = try read_decimal(front)
  exponent = try back.to_int()
  if not -99 <= exponent <= 99 { return none }
  mantissa.mul(power_of_ten(exponent))
}

fn read_decimal(word: Str) -> Ratio? {
  (before, after) = word.cut('.')
  decimals = after else ""
  units = try Nat.parse_decimal("{before}{decimals}", system.no_limit)
  ratio.from_integer(units.to_integer()).mul(power_of_ten(-decimals.size))
}

pub fn power_of_ten(exponent: Int) -> Ratio {
  power = ratio.from_integer(Integer.from_int(10).pow(exponent.abs()))
  if exponent < 0 { ratio.one().div(power) } else { power }
}

// Writes a decimal if one is exact, and otherwise a fraction.
pub fn exact(number: Ratio) -> Text {
  places = places_to_end(number) else return "{number.numerator}/{number.denominator}"
  fixed(number.floor_at(places), places)
}

// The same, but with a fraction in parentheses, to stand before whatever it multiplies.
pub fn factor(number: Ratio) -> Text {
  text = exact(number)
  if text.has('/') { "({text})" } else { text }
}

// The nearest short decimal, or none if `exact` already writes a decimal that's as short.
pub fn about(number: Ratio) -> Text? {
  places = places_to_show(number)
  if places_to_end(number) is some(needed) and needed <= places { return none }
  fixed(number.mul(power_of_ten(places)).add(ratio.fraction(1, 2)).floor(), places)
}

// How many decimal places a rounded form of this number gets.
pub fn places_to_show(number: Ratio) -> Size {
  claim result >= digits

  if number.is_zero() { return digits }
  enough = power_of_ten(digits - 1)
  var places: Size = digits
  while number.abs().mul(power_of_ten(places)).is_below(enough) { places += 1 }
  places
}

// How many places the number's decimal has, or none if it never ends.
fn places_to_end(number: Ratio) -> Size? {
  var rest = number.denominator.magnitude, places: Size = 0
  loop {
    if rest == Nat.from_u64(1) { return places }
    common = rest.gcd(Nat.from_u64(10))
    if common == Nat.from_u64(1) { return none }
    rest = (rest.div_rem(common) else panic("a divisor of ten isn't 0")).quotient
    places += 1
  }
}

// Writes `units / 10^places`.
pub fn fixed(units: Integer, places: Size) -> Text {
  if places == 0 { return units.decimal() }
  padded = units.magnitude.decimal().pad_start(places + 1, '0')
  point = padded.size - places
  "{if units.negative { "-" } else { "" }}{padded[..point]}.{padded[point..]}"
}

// Writes a sum such as `3 x - 2`. Each part is a coefficient and what it multiplies, which is
// empty for a plain number. The parts come back signed, so that a line can break between them.
pub fn signed_parts(parts: [(Ratio, Text)]) -> List<Text> {
  var written = List<Text>()
  for (coefficient, name) in parts {
    if coefficient.is_zero() { continue }
    size = coefficient.abs()
    body = if name.is_empty() {
      exact(size)
    } else if size == ratio.one() {
      name
    } else {
      "{factor(size)} {name}"
    }

    written.push(match (written.is_empty(), coefficient.sign() < 0) {
      (true, false) => body
      (true, true) => "-{body}"
      (false, false) => "+ {body}"
      (false, true) => "- {body}"
    })
  }

  if written.is_empty() { ["0"] } else { written }
}
