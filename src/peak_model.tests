// A second way to find a curve's peaks, for comparison. It halves its way to every turning point,
// to hundreds of bits, and uses none of the program's roots, ranges or comparisons.
import big { Integer }
import ./beam { Stretch }
import ./piecewise { Segment }
import ./poly
import ./ratio { Ratio }
import ./sample_curves { upside_down }

// Values tie if they agree to this many bits, and each is worked out to many more.
const tie_bits = 300

// A fraction, or a number within a hair of an irrational one.
pub type Number = exactly(Ratio) | near(Ratio)

pub type Spot = at(Number) | just_left(Ratio) | just_right(Ratio) | along(Stretch)

pub data Top { size: Number, spots: List<Spot> }

pub fn Number.value(self) -> Ratio {
  match self {
    :exactly(value) | :near(value) => value
  }
}

fn hair(bits: Size) -> Ratio {
  ratio.one().div(ratio.from_integer(Integer.from_int(1).shl(bits)))
}

pub fn is_close(a: Ratio, b: Ratio) -> Bool {
  a.sub(b).abs().is_at_most(b.abs().mul(hair(tie_bits)))
}

// These polynomials have whole coefficients, and the constant comes first.
fn is_positive(curve: [Integer], x: Integer) -> Bool {
  var value = Integer.from_int(0)
  for coefficient in reverse curve { value = value.mul(x).add(coefficient) }
  value.sign() > 0
}

fn gradient(curve: [Integer]) -> List<Integer> {
  List.filled_by(max(curve.size - 1, 0), i => curve[i + 1].mul_int(i + 1))
}

// Each whole number after which the curve changes sign. That happens at most once between two
// places where its gradient does.
fn crossings(curve: [Integer], start: Integer, end: Integer) -> List<Integer> {
  if curve.size < 2 { return [] }
  ends = [start] + crossings(gradient(curve), start, end) + [end]
  var found = List<Integer>()
  for i in 1..ends.size {
    var low = ends[i - 1], high = ends[i]
    was_positive = is_positive(curve, low)
    if is_positive(curve, high) == was_positive { continue }
    while low.add_int(1) != high {
      middle = low.add(high).shr(1)
      if is_positive(curve, middle) == was_positive { low = middle } else { high = middle }
    }

    found.push(low)
  }

  found
}

// Tells what a close estimate stands for, given that if it's a fraction, `scale` makes it whole.
fn identify(estimate: Ratio, scale: Integer) -> Number {
  scaled = estimate.mul(ratio.from_integer(scale))
  nearest = ratio.from_integer(scaled.add(ratio.fraction(1, 2)).floor())
  if hair(tie_bits).is_below(scaled.sub(nearest).abs()) { return :near(estimate) }
  :exactly(nearest.div(ratio.from_integer(scale)))
}

type Turn { x: Number, value: Number }

// Where the curve turns, strictly inside its stretch.
fn turns(segment: Segment) -> List<Turn> {
  Segment { stretch, formula } = segment
  degree = formula.degree()
  if degree < 2 { return [] }
  var common = Integer.from_int(1)
  for each in formula.coefficients {
    common = common.mul(each.mul(ratio.from_integer(common)).denominator)
  }

  cleared = formula.coefficients.map(each => each.mul(ratio.from_integer(common)).numerator)

  // A root of the gradient, times its leading coefficient, is either whole or irrational. So is
  // the curve's value there, times `value_scale`.
  leading = cleared[degree].mul_int(degree).abs()
  value_scale = leading.pow(degree).mul(common)

  // Places are counted in steps of 1 / `grid`. A value's error is about the square of that.
  bits = tie_bits + 60 + value_scale.magnitude.bit_length() / 2
  grid = stretch.start.denominator.mul(stretch.end.denominator).shl(bits)
  on_grid = List.filled_by(cleared.size, i => cleared[i].mul(grid.pow(degree - i)))
  steps = ratio.from_integer(grid)
  var found = List<Turn>()
  for step in crossings(
    gradient(on_grid),
    stretch.start.mul(steps).floor(),
    stretch.end.mul(steps).floor(),
  ) {
    x = identify(ratio.from_integer(step).div(steps), leading)
    if stretch.has_inside(x.value()) {
      found.push(Turn { x, value: identify(formula.at(x.value()), value_scale) })
    }
  }

  found
}

// Places strictly inside the stretch, in order, among which are all where the curve changes sign.
pub fn zeros(segment: Segment) -> List<Number> {
  terms = segment.formula.coefficients
  raised = List.filled_by(terms.size, i => terms[i].div(ratio.whole(i + 1)))
  var found =
    turns(Segment { ..segment, formula: poly.of([ratio.zero()] + raised) }).map(turn => turn.x)
  found.dedup()
  found
}

// How high the curve goes and where, or none if it's never above 0.
pub fn top(curve: [Segment]) -> Top? {
  inside = curve.map(segment => turns(segment))
  var size = Number.exactly(ratio.zero())
  for i, segment in curve {
    var values = inside[i].map(turn => turn.value)
    for x in [segment.stretch.start, segment.stretch.end] {
      values.push(:exactly(segment.formula.at(x)))
    }

    for value in values {
      if size.value().is_below(value.value()) { size = value }
    }
  }

  if size.value().is_zero() { return none }
  var spots = List<Spot>()
  for i in 0..=curve.size {
    left = if i > 0 { touch(curve[i - 1], curve[i - 1].stretch.end, size) } else { :off_beam }
    right = if i < curve.size { touch(curve[i], curve[i].stretch.start, size) } else { :off_beam }
    x = if i > 0 { curve[i - 1].stretch.end } else { curve[0].stretch.start }
    match (left, right) {
      (:level, :level) => {
        some(:along(so_far)) = spots.pop() else panic("the level stretch was named")
        spots.push(:along(Stretch { ..so_far, end: curve[i].stretch.end }))
      }
      (_, :level) => spots.push(:along(curve[i].stretch))
      (:level, _) | (:below | :off_beam, :below | :off_beam) => {}
      (:reaches, :below) => spots.push(:just_left(x))
      (:below, :reaches) => spots.push(:just_right(x))
      else => spots.push(:at(:exactly(x)))
    }

    if i == curve.size { break }
    for turn in inside[i] {
      if is_close(turn.value.value(), size.value()) { spots.push(:at(turn.x)) }
    }
  }

  Top { size, spots }
}

// How the curve meets its highest value on one side of a place.
type Touch = off_beam | below | reaches | level

fn touch(segment: Segment, x: Ratio, size: Number) -> Touch {
  if size != :exactly(segment.formula.at(x)) { return :below }
  if segment.formula.degree() == 0 { :level } else { :reaches }
}

// The same for how far it goes below 0.
pub fn bottom(curve: [Segment]) -> Top? { top(upside_down(curve)) }

// The same for a stretch of the curve. At an end where the curve jumps, the top is to one side.
pub fn top_within(curve: [Segment], stretch: Stretch) -> Top? {
  Top { size, spots } = try top(curve.filter(each => stretch.covers(each.stretch)))
  Top {
    size,
    spots: spots.map(spot => match spot {
      :at(:exactly(x)) if x == stretch.start and jumps(curve, x) => :just_right(x)
      :at(:exactly(x)) if x == stretch.end and jumps(curve, x) => :just_left(x)
      else => spot
    }),
  }
}

pub fn bottom_within(curve: [Segment], stretch: Stretch) -> Top? {
  top_within(upside_down(curve), stretch)
}

pub fn jumps(curve: [Segment], x: Ratio) -> Bool {
  sides = curve.filter(each => each.stretch.has(x)).map(each => each.formula.at(x))
  sides.first() != sides.last()
}
