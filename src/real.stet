// Numbers that may be irrational, such as where a peak is and how high it goes. They're compared
// exactly, so two peaks tie only if they really are equal.
import ./bounds { Bounds }
import ./crossing { Crossing }
import ./poly { Poly }
import ./ratio { Ratio, in_order }

// An irrational number is the only root of its curve in its range, and isn't a repeated one.
pub type Real = exact(Ratio) | irrational(Crossing)

// Bounds on the number that are no more than `width` apart.
pub fn Real.bounds(self, width: Ratio) -> Bounds {
  match self {
    :exact(number) => Bounds { low: number, high: number }
    :irrational(range) => {
      narrow = range.narrowed(width)
      Bounds { low: narrow.low, high: narrow.high }
    }
  }
}

// The widths to try, one after another, when bounds have to be narrowed until they settle
// something.
pub fn first_width() -> Ratio { ratio.fraction(1, 1 << 20) }
pub fn next_width(width: Ratio) -> Ratio { width.mul(width) }

// An irrational number is known to be on one side of a fraction if some range around it is.
pub spec fn Real.is_at_most(self, number: Ratio) -> Bool {
  match self {
    :exact(value) => in_order(value, number)
    :irrational(range) => any near: Crossing {
      near.is_within(range) and in_order(near.high, number)
    }
  }
}

pub spec fn Real.is_above(self, number: Ratio) -> Bool {
  match self {
    :exact(value) => not in_order(value, number)
    :irrational(range) => any near: Crossing {
      near.is_within(range) and not in_order(near.low, number)
    }
  }
}

// Returns -1, 0 or 1, as this number is below, equal to or above the other.
pub fn Real.compare(self, other: Real) -> Int {
  claim if other is :exact(number) {
    if result <= 0 { @is_at_most(number) } else { @is_above(number) }
  }

  if @equals(other) { return 0 }
  var width = first_width()
  loop {
    (mine, theirs) = (@bounds(width), other.bounds(width))
    if mine.high.is_below(theirs.low) { return -1 }
    if theirs.high.is_below(mine.low) { return 1 }
    width = next_width(width)
  }
}

// Two irrational numbers are equal if their curves share a root where their ranges overlap.
fn Real.equals(self, other: Real) -> Bool {
  (:irrational(a), :irrational(b)) = (self, other) else return self == other
  low = ratio.higher(a.low, b.low)
  high = ratio.lower(a.high, b.high)
  low.is_below(high) and crossing.changes_sign(a.curve.common_factor(b.curve), low, high)
}

// The different roots from `low` to `high`, both included, in order.
pub fn roots(curve: Poly, low: Ratio, high: Ratio) -> List<Real> {
  require not curve.is_zero(), low.is_at_most(high)

  chain = sturm_chain(curve.without_repeats())
  var found = List<Real>()
  if curve.at(low).is_zero() { found.push(:exact(low)) }
  var waiting: List<Bounds> = [Bounds { low, high }]
  while waiting.pop() is some(next) {
    // By Sturm's theorem, this counts the roots above `next.low`, up to and including `next.high`.
    count = variations(chain, next.low) - variations(chain, next.high)
    if count == 0 { continue }
    if count == 1 and not curve.at(next.low).is_zero() {
      found.push(root_in(Crossing(chain[0], next.low, next.high)))
    } else {
      middle = next.low.midway_to(next.high)
      waiting.push(Bounds { low: middle, high: next.high })
      waiting.push(Bounds { low: next.low, high: middle })
    }
  }

  found
}

// The range has to hold just one root, which isn't a repeated one.
fn root_in(range: Crossing) -> Real {
  // This spares a long search for the moment's root at a pin or a hinge.
  if range.curve.at(range.high).is_zero() { return :exact(range.high) }
  if range.rational_root() is some(root) { :exact(root) } else { :irrational(range) }
}

fn sturm_chain(curve: Poly) -> List<Poly> {
  var chain: List<Poly> = [curve], next = curve.derivative()
  while not next.is_zero() {
    after = chain[chain.size - 1].remainder(next).neg().normalized()
    chain.push(replace(edit next, after))
  }

  chain
}

// How often the sign flips from one polynomial of the chain to the next, at x.
fn variations(chain: [Poly], x: Ratio) -> Int {
  signs = chain.map(each => each.at(x).sign()).filter(sign => sign != 0)
  var flips = 0
  for i in 1..signs.size {
    if signs[i] != signs[i - 1] { flips += 1 }
  }

  flips
}

// The polynomial's value at this number, which may be a fraction even if the number isn't.
pub fn Real.through(self, curve: Poly) -> Real {
  match self {
    :exact(number) => :exact(curve.at(number))
    :irrational(range) => {
      possible = values_at_roots(curve, range.curve).without_repeats()
      var width = first_width()
      loop {
        near = @bounds(width).through(curve)
        if near.low == near.high { return :exact(near.low) }

        // If the gradient keeps one sign within these bounds, the value is the only root there.
        if near.through(possible.derivative()).abs() is not none {
          return root_in(Crossing(possible, near.low, near.high))
        }

        width = next_width(width)
      }
    }
  }
}

// The polynomial whose roots are the values of `curve` at the roots of `other`. It's the
// characteristic polynomial of multiplying by `curve` modulo `other`, by Faddeev and LeVerrier.
fn values_at_roots(curve: Poly, other: Poly) -> Poly {
  var highest_first: List<Ratio> = [ratio.one()], product = poly.constant(ratio.one())
  for step in 1..=other.degree() {
    product = product.mul(curve).remainder(other)
    coefficient = sum_at_roots(product, other).div(ratio.whole(-step))
    highest_first.push(coefficient)
    product = product.add(poly.constant(coefficient))
  }

  poly.of(highest_first.reversed())
}

// The sum of the values of `curve` at all the roots of `other`, real or not.
fn sum_at_roots(curve: Poly, other: Poly) -> Ratio {
  top = curve.mul(other.derivative()).remainder(other).coefficient(other.degree() - 1)
  top.div(other.coefficient(other.degree()))
}
