// Reads a report back, word by word, as an instructor who copies it would. It shares nothing with
// the code that writes numbers, so that one slip can't be in both.
import big { Integer, Nat }
import system
import ./beam { Stretch }
import ./ratio { Ratio, fraction, whole }

// The lines under the heading that starts with `title`.
pub fn section(report: Str, title: Str) -> List<Text> {
  lines = report.lines().map(line => Text(line))
  var found = List<Text>(), is_inside = false
  for i, line in lines {
    if lines.get(i + 1) is some(next) and next.starts_with("=") {
      is_inside = line.starts_with(title)
    } else if is_inside and not line.starts_with("=") {
      found.push(line)
    }
  }

  found
}

pub fn ten_to(power: Int) -> Ratio {
  size = ratio.from_integer(Integer.from_int(10).pow(power.abs()))
  if power < 0 { whole(1).div(size) } else { size }
}

fn digits(word: Str) -> Ratio {
  read = Nat.parse_decimal(word, system.no_limit) else panic("'{word}' isn't all digits")
  ratio.from_integer(read.to_integer())
}

fn places_in(word: Str) -> Int { (word.cut('.').1 else "").size }

fn decimal(word: Str) -> Ratio {
  (units, some(part)) = word.cut('.') else return digits(word)
  digits(units).add(digits(part).mul(ten_to(-part.size)))
}

// A number that's printed exactly: a decimal if it ends, and otherwise a fraction in lowest terms.
pub fn exact_number(word: Str) -> Ratio {
  if word.strip_prefix("-") is some(size) { return exact_number(size).neg() }
  (top, some(bottom)) = word.cut('/') else {
    expect not (word.has('.') and word.ends_with("0"))
    return decimal(word)
  }

  number = digits(top).div(digits(bottom))
  expect ratio.from_integer(number.denominator) == digits(bottom)
  expect number.mul(ten_to(4 * bottom.size)).denominator != Integer.from_int(1)
  number
}

// Six decimal places, or more if it takes more to show six digits.
fn places_for(number: Ratio) -> Int {
  var places = 6
  while not number.is_zero() and number.mul(ten_to(places)).floor().decimal().size < 6 {
    places += 1
  }

  places
}

// The words that are still to be read, with the next one last.
pub type Reader { words: List<Text> }

pub fn Reader.new(lines: [Text]) -> Reader {
  Reader { words: lines.join(" ").words().map(word => Text(word)).reversed() }
}

pub fn Reader.is_done(self) -> Bool { @words.is_empty() }
pub fn Reader.word(edit self) -> Text { @words.pop() else panic("the text ends too soon") }

// Reads these very words.
pub fn Reader.says(edit self, phrase: Str) {
  for word in phrase.words() { expect @word() == word }
}

// Reads the next word if it's this one.
pub fn Reader.skips(edit self, word: Str) -> Bool {
  if @words.last() is some(next) and next == word { @words.pop() is not none } else { false }
}

pub fn Reader.number(edit self) -> Ratio { exact_number(@word()) }

pub fn Reader.stretch(edit self) -> Stretch {
  @says("from x =")
  start = @number()
  @says("to")
  Stretch { start, end: @number() }
}

// Reads a value and its unit. Unless it's a short decimal, the nearest one has to follow it, with a
// half rounded away from 0.
pub fn Reader.value(edit self, unit: Str) -> Ratio {
  word = @word()
  value = exact_number(word)
  @says(unit)
  places = places_for(value.abs())
  if word.has('/') or places_in(word) > places {
    @says("(about")
    bracketed = @word()
    rounded = bracketed.strip_suffix(")") else panic("the parenthesis isn't closed")
    expect places_in(rounded) == places
    expect rounded.starts_with("-") == (value.sign() < 0)
    miss = decimal(rounded.trim_prefix("-")).sub(value.abs())
    half = ten_to(-places).mul(fraction(1, 2))
    expect half.neg().is_below(miss) and miss.is_at_most(half)
  }

  value
}

// The same, for a value that can't be negative.
pub fn Reader.size(edit self, unit: Str) -> Ratio {
  size = @value(unit)
  expect size.sign() >= 0
  size
}

// Reads a range, whose ends have to be the two neighboring decimals on either side of `value`.
pub fn Reader.range_around(edit self, value: Ratio) {
  @says("between")
  low = @word()
  @says("and")
  high = @word()
  places = places_for(value)
  expect places_in(low) == places and places_in(high) == places
  expect decimal(low).is_below(value) and value.is_below(decimal(high))
  expect decimal(high).sub(decimal(low)) == ten_to(-places)
}

// Gives a size the sign of the word after it. A size of 0 has no such word.
pub fn Reader.directed(edit self, size: Ratio, positive: Str, negative: Str) -> Ratio {
  if size.is_zero() or @skips(positive) { return size }
  @says(negative)
  size.neg()
}
