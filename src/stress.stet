// The bending stress along a beam, which is the moment at each place over the modulus there.
import ./beam { Stretch, Zone }
import ./piecewise { Segment }
import ./poly { Poly }
import ./ratio { Ratio, in_order }

// The stress has the moment's sign. Where the modulus steps, it may jump even if the moment
// doesn't, so it needn't be greatest where the moment is.
pub fn curve(moment: [Segment], moduli: [Zone]) -> List<Segment> {
  claim every part in result {
    any bending in moment {
      any modulus in moduli { is_stress(part, bending, modulus) }
    }
  }

  // No stretch is passed over, however little it bends.
  claim every bending in moment {
    every modulus in moduli {
      if bending.stretch.overlaps(modulus.stretch) {
        any part in result { is_stress(part, bending, modulus) }
      }
    }
  }

  moment.flat_map(bending => moduli.filter_map(modulus => where_both_hold(bending, modulus)))
}

// Whether `part` is the moment over the modulus, at just the places that their stretches share.
spec fn is_stress(part: Segment, bending: Segment, modulus: Zone) -> Bool {
  is_quotient(part.formula, bending.formula, modulus.value) and every x: Ratio {
    is_on(part.stretch, x) == (is_on(bending.stretch, x) and is_on(modulus.stretch, x))
  }
}

spec fn is_on(stretch: Stretch, x: Ratio) -> Bool {
  in_order(stretch.start, x) and in_order(x, stretch.end)
}

// Whether each term of `formula` has been divided by `size`, exactly.
spec fn is_quotient(quotient: Poly, formula: Poly, size: Ratio) -> Bool {
  quotient.coefficients.size == formula.coefficients.size
    and every n in 0..formula.coefficients.size {
      term = formula.coefficients[n]
      quotient.coefficients[n].is_fraction(term.top() * size.bottom(), term.bottom() * size.top())
    }
}

fn where_both_hold(bending: Segment, modulus: Zone) -> Segment? {
  claim (result is not none) == bending.stretch.overlaps(modulus.stretch)
  claim if result is some(part) { is_stress(part, bending, modulus) }

  if not bending.stretch.overlaps(modulus.stretch) { return none }
  stretch = Stretch {
    start: ratio.higher(bending.stretch.start, modulus.stretch.start),
    end: ratio.lower(bending.stretch.end, modulus.stretch.end),
  }

  Segment { stretch, formula: divided(bending.formula, modulus.value) }
}

fn divided(formula: Poly, size: Ratio) -> Poly {
  claim is_quotient(result, formula, size)

  poly.of(formula.coefficients.map(each => each.div(size)))
}
