// A curve that's a different polynomial on each stretch, as a beam's shear, moment and sag are.
import ./beam { Stretch }
import ./poly { Poly }
import ./ratio { Ratio }

// One stretch of a curve. A curve is a list of these, from left to right with no gaps.
pub data Segment { stretch: Stretch, formula: Poly }

// A curve's value at one place, or its values just left and just right of a jump.
pub type Value = single(Ratio) | jump(Ratio, Ratio)

// x has to be on the curve. At either end of it, there's only the one side.
pub fn value_at(curve: [Segment], x: Ratio) -> Value {
  at = curve.partition_point(segment => segment.stretch.end.is_below(x))
  left = curve[at].formula.at(x)
  if x != curve[at].stretch.end or at + 1 == curve.size { return :single(left) }
  right = curve[at + 1].formula.at(x)
  if left == right { :single(left) } else { :jump(left, right) }
}
