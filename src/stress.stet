// The bending stress along a beam, which is the moment at each place over the modulus there.
import ./beam { Modulus, Stretch }
import ./peaks { Segment }
import ./poly { Poly }
import ./ratio { Ratio }

// The stress has the moment's sign. Where the modulus steps, it may jump even if the moment
// doesn't, so it needn't be greatest where the moment is.
pub fn curve(moment: [Segment], moduli: [Modulus]) -> List<Segment> {
  moment.flat_map(bending => moduli.filter_map(modulus => where_both_hold(bending, modulus)))
}

fn where_both_hold(bending: Segment, modulus: Modulus) -> Segment? {
  if not bending.stretch.overlaps(modulus.stretch) { return none }
  stretch = Stretch {
    start: ratio.higher(bending.stretch.start, modulus.stretch.start),
    end: ratio.lower(bending.stretch.end, modulus.stretch.end),
  }

  Segment { stretch, formula: divided(bending.formula, modulus.size) }
}

fn divided(formula: Poly, size: Ratio) -> Poly {
  poly.of(formula.coefficients.map(each => each.div(size)))
}
