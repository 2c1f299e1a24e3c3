// Macaulay's brackets, which write a piecewise polynomial as one formula that's easy to integrate.
// The bracket <x - a>^n is (x - a)^n from a onward, and 0 before it.
import ./beam { Stretch }
import ./linear { Sum, Unknown }
import ./poly { Poly }
import ./ratio { Ratio }

// This is `factor * <x - start>^power`, times the unknown if there is one.
pub data Term { factor: Ratio, unknown: Unknown? = none, start: Ratio, power: Size = 0 }

// A sum of terms, from left to right. No two are alike, and none has a factor of 0.
pub type Formula { pub readonly terms: List<Term> }

pub fn formula(terms: [Term]) -> Formula {
  var factors = Map<(Ratio, Size, Unknown?), Ratio>()
  for term in terms {
    edit factor = factors.get_or_insert((term.start, term.power, term.unknown), ratio.zero())
    factor = factor.add(term.factor)
  }

  var merged = List<Term>()
  for (start, power, unknown), factor in factors {
    if not factor.is_zero() { merged.push(Term { factor, unknown, start, power }) }
  }

  merged.sort_with((a, b) => a.start.is_below(b.start))
  Formula { terms: merged }
}

pub fn Formula.plus(self, more: [Term]) -> Formula { formula(@terms + more) }

pub fn Formula.neg(self) -> Formula {
  Formula { terms: @terms.map(term => Term { ..term, factor: term.factor.neg() }) }
}

// The integral from 0, as far as `end`. A term that starts there would be 0 all along, and goes.
pub fn Formula.integral(self, end: Ratio) -> Formula {
  terms = @terms.filter(term => term.start.is_below(end)).map(term => {
    power = term.power + 1
    Term { ..term, factor: term.factor.div(ratio.whole(power)), power }
  })

  Formula { terms }
}

// The same formula from `cut` onward, and 0 before it.
pub fn Formula.starting_at(self, cut: Ratio) -> Formula {
  formula(@terms.flat_map(term => term.starting_at(cut)))
}

// Writes (x - start) as (x - cut) + (cut - start), and multiplies out its power.
fn Term.starting_at(self, cut: Ratio) -> List<Term> {
  if cut.is_at_most(@start) { return [self] }
  expanded = poly.shifted_power(@start.sub(cut), @power).scaled(@factor).coefficients
  List.filled_by(expanded.size, power => Term {
    ..self,
    factor: expanded[power],
    start: cut,
    power,
  })
}

pub fn Formula.scaled(self, scale: Ratio) -> Formula {
  formula(@terms.map(term => Term { ..term, factor: term.factor.mul(scale) }))
}

// The value at x, or just to its right if the formula jumps there.
pub fn Formula.at(self, x: Ratio) -> Sum {
  var sum = Sum()
  for term in @terms {
    if x.is_below(term.start) { break }
    distance = x.sub(term.start)
    var amount = term.factor
    for _ in 0..term.power { amount = amount.mul(distance) }
    sum.add(amount, term.unknown)
  }

  sum
}

// The polynomial on each stretch, given the unknowns' values. The stretches run from left to
// right, and no term starts inside one.
pub fn Formula.pieces(self, stretches: [Stretch], values: [Ratio]) -> List<Poly> {
  var pieces = List<Poly>(), total = poly.zero(), next: Size = 0
  for stretch in stretches {
    while @terms.get(next) is some(term) and term.start.is_at_most(stretch.start) {
      factor = if term.unknown is some(which) {
        term.factor.mul(values[which])
      } else {
        term.factor
      }

      total = total.add(poly.shifted_power(term.start, term.power).scaled(factor))
      next += 1
    }

    pieces.push(total)
  }

  pieces
}
