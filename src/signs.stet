// Finds every place where a piecewise curve changes sign.
import ./beam { Stretch }
import ./piecewise { Segment }
import ./poly { Poly }
import ./ratio { Ratio }
import ./real { Real }

pub data Change { to_positive: Bool, passage: Passage }

// How a curve gets from one sign to the other: through 0, in a jump, or by a stretch where it's 0.
pub type Passage = through(Real) | jump(Ratio) | along(Stretch)

// The part of a segment from its start, or from a root, to the next root or its end.
type Run { segment: Segment, start: Real, is_positive: Bool }

// The changes from left to right.
pub fn changes(curve: [Segment]) -> List<Change> {
  // Two changes in a row never go the same way, which would mean that one was missed between them.
  claim every i in 1..result.size { result[i].to_positive != result[i - 1].to_positive }

  all = curve.flat_map(segment => runs(segment))
  var found = List<Change>()
  for i, run in all {
    invariant if found.last() is some(last) { i > 0 and last.to_positive == all[i - 1].is_positive }

    if i > 0 and run.is_positive != all[i - 1].is_positive {
      found.push(Change { to_positive: run.is_positive, passage: passage(all[i - 1], run) })
    }
  }

  found
}

// A segment that's 0 all along has no sign, and so no runs.
fn runs(segment: Segment) -> List<Run> {
  if segment.formula.is_zero() { return [] }
  Stretch { start, end } = segment.stretch
  (first, last) = (Real.exact(start), Real.exact(end))
  inside = real.roots(segment.formula, start, end).filter(x => x != first and x != last)
  ([first] + inside).map(x => {
    Run { segment, start: x, is_positive: is_positive_after(segment.formula, x) }
  })
}

// Whether the polynomial is above 0 just right of a fraction, or of one of its irrational roots.
fn is_positive_after(formula: Poly, x: Real) -> Bool {
  require not formula.is_zero()

  match x {
    // No other root is in the range.
    :irrational(range) => formula.at(range.high).sign() > 0
    :exact(number) => {
      var first_nonzero = formula
      while first_nonzero.at(number).is_zero() { first_nonzero = first_nonzero.derivative() }
      first_nonzero.at(number).sign() > 0
    }
  }
}

fn passage(left: Run, right: Run) -> Passage {
  :exact(x) = right.start else return :through(right.start)
  left_end = left.segment.stretch.end
  if left_end.is_below(x) { return :along(Stretch { start: left_end, end: x }) }
  is_smooth = left.segment.formula.at(x) == right.segment.formula.at(x)
  if is_smooth { :through(right.start) } else { :jump(x) }
}
