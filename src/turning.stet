// Writes the ranges for a peak at an irrational place. They're worked out afresh from the curve
// itself, so they rest on none of the polynomials or the root counting that found the peak.
import ./beam { Stretch }
import ./crossing { Crossing }
import ./decimal_range { holds_range, holds_sizes }
import ./piecewise { Segment }
import ./ratio { in_order }

// Whether the range is on the segment's stretch, and the segment's own gradient changes sign across
// it, so that the curve is level somewhere within it.
pub spec fn is_level_in(segment: Segment, near: Crossing) -> Bool {
  near.curve.is_derivative_of(segment.formula)
    and in_order(segment.stretch.start, near.low)
    and in_order(near.high, segment.stretch.end)
}

// Whether one range lies inside another.
pub spec fn is_inside(near: Crossing, found: Crossing) -> Bool {
  in_order(found.low, near.low) and in_order(near.high, found.high)
}

// Where the curve turns, given the range that the search found.
pub fn place(curve: [Segment], found: Crossing) -> Text {
  claim any segment in curve {
    any near: Crossing {
      is_inside(near, found) and is_level_in(segment, near) and holds_range(result, near)
    }
  }

  (at, root) = turn_in(curve, found)
  text = decimal_range.between(root)
  prove every near: Crossing {
    if near.is_within(root) { is_inside(near, found) and is_level_in(curve[at], near) }
  } by {
    stays_level(curve[at], root, near)
  }

  text
}

// How far from 0 the curve is there, which has to be irrational.
pub fn size(curve: [Segment], found: Crossing) -> Text {
  claim any segment in curve {
    any near: Crossing {
      is_inside(near, found)
        and is_level_in(segment, near)
        and holds_sizes(result, segment.formula, near)
    }
  }

  (at, root) = turn_in(curve, found)
  text = decimal_range.size_between(curve[at].formula, root)
  prove every near: Crossing {
    if near.is_within(root) { is_inside(near, found) and is_level_in(curve[at], near) }
  } by {
    stays_level(curve[at], root, near)
  }

  text
}

// Which segment the range is on, and the same range around the root of that segment's gradient.
// This checks that there is one, so a search that went wrong stops the program.
fn turn_in(curve: [Segment], found: Crossing) -> (Size, Crossing) {
  claim result.0 < curve.size and is_level_in(curve[result.0], result.1)
  claim result.1.low == found.low and result.1.high == found.high

  at = curve.partition_point(segment => segment.stretch.end.is_below(found.high))
  if at == curve.size
      or not curve[at].stretch.covers(Stretch { start: found.low, end: found.high }) {
    panic("a peak's range is on one stretch")
  }

  (at, Crossing(curve[at].formula.derivative(), found.low, found.high))
}

proof fn stays_level(segment: Segment, root: Crossing, near: Crossing) {
  require is_level_in(segment, root), near.is_within(root)
  claim is_level_in(segment, near)

  ratio.order_is_transitive(segment.stretch.start, root.low, near.low)

  // And the same at the far end.
  ratio.order_is_transitive(near.high, root.high, segment.stretch.end)
}
