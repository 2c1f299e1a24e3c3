// Draws a piecewise curve in text, against a scale of round numbers.
import ./notation
import ./peaks { Point, Survey }
import ./ratio { Ratio }

// Columns run from 0 to this, which halves, thirds, quarters, fifths and tenths all divide.
pub const last_column = 60

// A curve's whole height is at most this many rows, give or take rounding.
const tallest = 15

pub data Row { label: Text, picture: Text }

// The place is counted in columns, and may fall between two.
type Sample { place: Ratio, value: Ratio }

// The lowest and the highest row that a column's values round to, counted from the axis.
type Reach { low: Int, high: Int }

pub fn column_of(x: Ratio, length: Ratio) -> Int { nearest(in_columns(x, length)) }

fn in_columns(x: Ratio, length: Ratio) -> Ratio { x.mul(ratio.whole(last_column)).div(length) }

// Halves round away from 0, so that a curve and its mirror image look alike.
fn nearest(number: Ratio) -> Int { number.round_at(0).to_int() else panic("it's on the chart") }

// A line with positive values below the axis, as a beam sags.
pub fn hanging(survey: Survey) -> List<Row> {
  points = samples(survey)
  plot(nearest_heights(points), row_height(points), '*', (level, reach) => {
    reach.low <= level <= reach.high
  })
}

// For each column, the values that are nearer to it than to any other.
fn nearest_heights(points: [Sample]) -> List<List<Ratio>> {
  var heights = List.filled(last_column + 1, List<Ratio>())
  for point in points { heights[nearest(point.place)].push(point.value) }
  heights
}

// Shading from the axis, with positive values above it.
pub fn shaded(survey: Survey) -> List<Row> {
  points = samples(survey)
  rows = plot(shaded_heights(points), row_height(points), '#', (level, reach) => {
    0 < level <= reach.high or reach.low <= level < 0
  })

  rows.reversed()
}

// For each column, the values that it's shaded out to. One from between two columns goes to the one
// that reaches further that way at its own place, so it only shows if it's beyond them both.
fn shaded_heights(points: [Sample]) -> List<List<Ratio>> {
  var own = List.filled(last_column + 1, List<Ratio>()), between = List<(Int, Ratio)>()
  for point in points {
    left = point.place.floor().to_int() else panic("it's on the chart")
    if point.place == ratio.whole(left) {
      own[left].push(point.value)
    } else {
      between.push((left, point.value))
    }
  }

  var heights = own
  for (left, value) in between {
    goes_right = reaches_further(own[left + 1], own[left], is_upward: value.sign() > 0)
    heights[if goes_right { left + 1 } else { left }].push(value)
  }

  heights
}

fn reaches_further(column: [Ratio], other: [Ratio], is_upward: Bool) -> Bool {
  column.any(a => other.all(b => if is_upward { b.is_below(a) } else { a.is_below(b) }))
}

// The rows that take in the axis and each column's heights, `step` apart, from the most negative.
fn plot(
  heights: [List<Ratio>],
  step: Ratio,
  mark: u8,
  is_marked: fn(Int, Reach) -> Bool,
) -> List<Row> {
  columns = heights.map(column => reach_of(column, step))
  var top = 0, bottom = 0
  for reach in columns {
    top = max(top, reach.high)
    bottom = min(bottom, reach.low)
  }

  var rows = List<Row>()
  for level in bottom..=top {
    blank: u8 = if level == 0 { '-' } else { ' ' }
    var picture = ""
    for reach in columns {
      picture.push(if is_marked(level, reach) { mark } else { blank })
    }

    rows.push(Row { label: notation.exact(step.mul(ratio.whole(level))), picture })
  }

  rows
}

fn reach_of(heights: [Ratio], step: Ratio) -> Reach {
  levels = heights.map(height => nearest(height.div(step)))
  (some(low), some(high)) = (levels.min(), levels.max()) else panic("every column is sampled")
  Reach { low, high }
}

// The curve is read at each column, and also at its corners and turns, which may fall between two.
fn samples(survey: Survey) -> List<Sample> {
  length = survey.curve[survey.curve.size - 1].stretch.end
  columns = List.filled_by(last_column + 1, i => length.mul(ratio.fraction(i, last_column)))
  var points = survey.outline()
  for segment in survey.curve {
    for x in columns.filter(column => segment.stretch.has_inside(column)) {
      points.push(Point { x, value: segment.formula.at(x) })
    }
  }

  points.map(point => Sample { place: in_columns(point.x, length), value: point.value })
}

// The smallest of 1, 2 and 5 times a power of ten that fits the curve in.
fn row_height(points: [Sample]) -> Ratio {
  var top = ratio.zero(), bottom = ratio.zero()
  for point in points {
    top = ratio.higher(top, point.value)
    bottom = ratio.lower(bottom, point.value)
  }

  needed = top.sub(bottom).div(ratio.whole(tallest))
  if needed.is_zero() { return ratio.one() }

  // The numbers of digits give a power of ten that's a little too small.
  var exponent = needed.numerator.decimal().size - needed.denominator.decimal().size - 1
  loop {
    for multiple in [1, 2, 5] {
      step = notation.power_of_ten(exponent).mul(ratio.whole(multiple))
      if needed.is_at_most(step) { return step }
    }

    exponent += 1
  }
}
