// Writes an irrational number as the two neighboring decimals that it lies between.
import big { Integer }
import ./bounds { Bounds }
import ./crossing { Crossing }
import ./fractions { Fraction, is_between, of }
import ./notation { is_decimal }
import ./poly { Poly, value_of }
import ./ratio { Ratio }
import ./real

// What the text of a range is made of.
pub spec data Reading { low: List<u8>, high: List<u8>, units: Int, places: Int }

// Whether the text names two decimals, at most a millionth apart, that have the number between
// them.
pub spec fn holds(text: [u8], number: Fraction) -> Bool {
  any read: Reading {
    text == "between " + read.low + " and " + read.high
      and read.places >= 6
      and is_decimal(read.low, read.units, read.places)
      and is_decimal(read.high, read.units + 1, read.places)
      and is_between(
        decimal_of(read.units, read.places),
        number,
        decimal_of(read.units + 1, read.places),
      )
  }
}

pub spec fn decimal_of(units: Int, places: Int) -> Fraction {
  Fraction { top: units, bottom: big.power(10, places) }
}

// Whether the text holds the whole of a range, and so its root.
pub spec fn holds_range(text: [u8], near: Crossing) -> Bool {
  holds(text, of(near.low)) and holds(text, of(near.high))
}

// Whether the text holds the curve's size all across a range, and so at its root.
pub spec fn holds_sizes(text: [u8], curve: Poly, near: Crossing) -> Bool {
  every x: Ratio {
    if is_between(of(near.low), of(x), of(near.high)) {
      holds(text, value_of(curve.coefficients, x).abs())
    }
  }
}

// The root has to be irrational, since a decimal may never fit strictly inside a cell.
pub fn between(root: Crossing) -> Text {
  claim any near: Crossing { near.is_within(root) and holds_range(result, near) }

  var width = real.first_width()
  loop {
    near = root.narrowed(width)
    if around(ends(near)) is some(text) {
      prove holds_range(text, near)
      return text
    }

    width = real.next_width(width)
  }
}

// How far from 0 the curve is at the root. That has to be irrational too.
pub fn size_between(curve: Poly, root: Crossing) -> Text {
  claim any near: Crossing { near.is_within(root) and holds_sizes(result, curve, near) }

  var width = real.first_width()
  loop {
    near = root.narrowed(width)
    values = ends(near).through(curve)
    if values.abs() is some(sizes) and around(sizes) is some(text) {
      prove holds_sizes(text, curve, near)
      return text
    }

    width = real.next_width(width)
  }
}

fn ends(range: Crossing) -> Bounds { Bounds { low: range.low, high: range.high } }

// Returns none unless both bounds are between the same two decimals.
fn around(range: Bounds) -> Text? {
  claim if result is some(text) {
    every number: Fraction {
      if range.has(number) { holds(text, number) }
    }
  }

  if range.low.sign() * range.high.sign() <= 0 { return none }
  places = notation.places_to_show(range.low)
  units = range.low.floor_at(places)
  if range.high.floor_at(places).compare(units) != 0 { return none }
  (low, high) = (notation.fixed(units, places), notation.fixed(units.add_int(1), places))
  text = "between {low} and {high}"
  prove every number: Fraction {
    if range.has(number) { holds(text, number) }
  } by {
    // The lower decimal is below the range, and the higher one is above it.
    fractions.is_transitive(decimal_of(units.value(), places), of(range.low), number)
    fractions.is_transitive(number, of(range.high), decimal_of(units.value() + 1, places))
    reads_as(
      text,
      Reading { low: low.bytes, high: high.bytes, units: units.value(), places },
      number,
    )
  }

  text
}

proof fn reads_as(text: [u8], read: Reading, number: Fraction) {
  require text == "between " + read.low + " and " + read.high, read.places >= 6
  require is_decimal(read.low, read.units, read.places),
    is_decimal(read.high, read.units + 1, read.places)
  require is_between(
    decimal_of(read.units, read.places),
    number,
    decimal_of(read.units + 1, read.places),
  )
  claim holds(text, number)
}
