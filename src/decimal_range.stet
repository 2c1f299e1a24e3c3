// Writes an irrational number as the two neighboring decimals that it lies between.
import big { Integer }
import ./crossing { Crossing }
import ./notation
import ./ratio { Ratio }
import ./real

// The numbers from `units` to `units + 1`, in units of the last decimal place.
data Cell { units: Integer, places: Size }

spec fn Cell.holds(self, range: Crossing) -> Bool {
  @units.value() * range.low.bottom() <= range.low.top() * big.power(10, @places)
    and range.high.top() * big.power(10, @places) < (@units.value() + 1) * range.high.bottom()
}

// The root has to be irrational, since a decimal may never fit strictly inside a cell.
pub fn between(root: Crossing) -> Text {
  Cell { units, places } = cell_of(root).0
  "between {notation.fixed(units, places)} and {notation.fixed(units.add_int(1), places)}"
}

// The cell, and the narrowed range that shows it's the right one.
fn cell_of(root: Crossing) -> (Cell, Crossing) {
  claim result.1.is_within(root) and result.0.holds(result.1)
  claim result.0.places >= 6

  var width = real.first_width()
  loop {
    range = root.narrowed(width)
    if range.low.sign() * range.high.sign() > 0 {
      places = notation.places_to_show(range.low)
      units = range.low.floor_at(places)
      if range.high.floor_at(places).compare(units) == 0 { return (Cell { units, places }, range) }
    }

    width = real.next_width(width)
  }
}
