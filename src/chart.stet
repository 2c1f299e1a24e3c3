// Draws a piecewise curve in text, against a scale of round numbers.
import ./notation
import ./peaks { Point, Survey }
import ./ratio { Ratio }

// Columns run from 0 to this, which halves, thirds, quarters, fifths and tenths all divide.
pub const last_column = 60

// A curve's whole height is at most this many rows, give or take rounding.
const tallest = 15

pub type Style =
  | filled   // shaded from the axis, with positive values above it
  | hanging  // a line, with positive values below the axis, as a beam sags

pub data Row { label: Text, picture: Text }

// The place is counted in columns, and may fall between two.
type Sample { place: Ratio, value: Ratio }

pub fn column_of(x: Ratio, length: Ratio) -> Int { nearest(in_columns(x, length)) }

fn in_columns(x: Ratio, length: Ratio) -> Ratio { x.mul(ratio.whole(last_column)).div(length) }

// Halves round away from 0, so that a curve and its mirror image look alike.
fn nearest(number: Ratio) -> Int {
  size = number.abs().add(ratio.fraction(1, 2)).floor().to_int() else panic("it's on the chart")
  size * number.sign()
}

pub fn draw(survey: Survey, style: Style) -> List<Row> {
  points = samples(survey)
  step = row_height(points)
  heights = if style is :filled { shaded_heights(points) } else { nearest_heights(points) }
  levels = heights.map(column => column.map(height => nearest(height.div(step))))
  var top = 0, bottom = 0
  for level in levels.flat_map(each => each) {
    top = max(top, level)
    bottom = min(bottom, level)
  }

  var rows = List<Row>()
  for level in bottom..=top {
    var picture = ""
    for reached in levels { picture.push(mark(level, reached, style)) }
    rows.push(Row { label: notation.exact(step.mul(ratio.whole(level))), picture })
  }

  if style is :filled { rows.reverse() }
  rows
}

// For each column, the values that are nearer to it than to any other.
fn nearest_heights(points: [Sample]) -> List<List<Ratio>> {
  var heights = List.filled(last_column + 1, List<Ratio>())
  for point in points { heights[nearest(point.place)].push(point.value) }
  heights
}

// For each column, the values that it's shaded out to. One from between two columns goes to the one
// that reaches further that way at its own place, so it only shows if it's beyond them both.
fn shaded_heights(points: [Sample]) -> List<List<Ratio>> {
  own = nearest_heights(points.filter(point => point.is_on_column()))
  var heights = own
  for point in points.filter(each => not each.is_on_column()) {
    left = point.place.floor().to_int() else panic("it's on the chart")
    goes_right = reaches_further(own[left + 1], own[left], is_upward: point.value.sign() > 0)
    heights[if goes_right { left + 1 } else { left }].push(point.value)
  }

  heights
}

fn Sample.is_on_column(self) -> Bool { @place == ratio.from_integer(@place.floor()) }

fn reaches_further(column: [Ratio], other: [Ratio], is_upward: Bool) -> Bool {
  column.any(a => other.all(b => if is_upward { b.is_below(a) } else { a.is_below(b) }))
}

fn mark(level: Int, reached: [Int], style: Style) -> u8 {
  low = reached.min() else panic("every column is sampled")
  high = reached.max() else panic("every column is sampled")
  match style {
    :filled if level != 0 and min(low, 0) <= level <= max(high, 0) => '#'
    :hanging if low <= level <= high => '*'
    else => if level == 0 { '-' } else { ' ' }
  }
}

// The curve is read at each column, and also at its corners and turns, which may fall between two.
fn samples(survey: Survey) -> List<Sample> {
  length = survey.curve[survey.curve.size - 1].stretch.end
  columns = List.filled_by(last_column + 1, i => length.mul(ratio.fraction(i, last_column)))
  var points = survey.outline()
  for segment in survey.curve {
    for x in columns.filter(column => segment.stretch.has_inside(column)) {
      points.push(Point { x, value: segment.formula.at(x) })
    }
  }

  points.map(point => Sample { place: in_columns(point.x, length), value: point.value })
}

// The smallest of 1, 2 and 5 times a power of ten that fits the curve in.
fn row_height(points: [Sample]) -> Ratio {
  var top = ratio.zero(), bottom = ratio.zero()
  for point in points {
    top = ratio.higher(top, point.value)
    bottom = ratio.lower(bottom, point.value)
  }

  needed = top.sub(bottom).div(ratio.whole(tallest))
  if needed.is_zero() { return ratio.one() }

  // The numbers of digits give a power of ten that's a little too small.
  var exponent = needed.numerator.decimal().size - needed.denominator.decimal().size - 1
  loop {
    for multiple in [1, 2, 5] {
      step = notation.power_of_ten(exponent).mul(ratio.whole(multiple))
      if needed.is_at_most(step) { return step }
    }

    exponent += 1
  }
}
