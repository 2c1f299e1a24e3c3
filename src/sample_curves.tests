// Curves for the tests of several modules.
import ./beam { Stretch }
import ./piecewise { Segment }
import ./poly
import ./ratio { whole }

// Lays shapes end to end. Each is a polynomial in t, which runs from 0 to 2, with the constant
// first.
pub fn end_to_end(shapes: [List<Int>]) -> List<Segment> {
  List.filled_by(shapes.size, i => {
    start = whole(2 * i)
    var formula = poly.zero()
    for power, coefficient in shapes[i] {
      formula = formula.add(poly.shifted_power(start, power).scaled(whole(coefficient)))
    }

    Segment { stretch: Stretch { start, end: whole(2 * i + 2) }, formula }
  })
}

pub fn upside_down(curve: [Segment]) -> List<Segment> {
  curve.map(each => Segment { ..each, formula: each.formula.neg() })
}
