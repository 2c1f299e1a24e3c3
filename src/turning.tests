import sim
import tasks
import ./beam { Stretch }
import ./poly
import ./ratio { fraction, whole }

// The second stretch has x^3 - 6 x, which dips to -4 sqrt(2) at sqrt(2).
fn dip() -> List<Segment> {
  [
    Segment { stretch: Stretch { start: whole(0), end: whole(1) }, formula: poly.zero() },
    Segment {
      stretch: Stretch { start: whole(1), end: whole(3) },
      formula: poly.of([whole(0), whole(-6), whole(0), whole(1)]),
    },
  ]
}

// A range in halves, around the root of a polynomial that has nothing to do with the curve.
fn halves(low: Int, high: Int) -> Crossing {
  Crossing(poly.shifted_power(fraction(low + high, 4), 1), fraction(low, 2), fraction(high, 2))
}

test "the ranges come from the curve, whatever polynomial the search used" {
  expect place(dip(), halves(2, 6)) == "between 1.414213 and 1.414214"
  expect size(dip(), halves(2, 6)) == "between 5.656854 and 5.656855"
}

test "a range that misses the turn, or leaves its stretch, isn't printed" {
  sim.allow_panics(1)
  wrong = each(halves(3, 6), halves(1, 4), halves(2, 7))
  expect tasks.isolated(() => place(dip(), wrong)) fails tasks.StopReport { .. }
}
