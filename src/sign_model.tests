// A second way to find where a curve changes sign, for comparison. It cuts the curve wherever it
// might, and tries some places between the cuts.
import ./beam { Stretch }
import ./peak_model { Number }
import ./piecewise { Segment }
import ./ratio { Ratio, fraction }

pub type Site = at(Number) | jump(Ratio) | along(Stretch)
pub data Flip { to_positive: Bool, site: Site }

// The curve may touch 0, but not at all four of these places.
fn sign_between(segment: Segment, start: Ratio, end: Ratio) -> Int {
  places = [1, 2, 3, 4].map(fifths => start.add(end.sub(start).mul(fraction(fifths, 5))))
  seen = places.map(x => segment.formula.at(x).sign())
  expect not (seen.has(1) and seen.has(-1))
  seen.sum().sign()
}

pub fn flips(curve: [Segment]) -> List<Flip> {
  var found = List<Flip>(), last_sign = 0, last_end = Number.exactly(ratio.zero())
  for segment in curve {
    Stretch { start, end } = segment.stretch
    cuts = [Number.exactly(start)] + peak_model.zeros(segment) + [Number.exactly(end)]
    for i in 1..cuts.size {
      x = cuts[i - 1].value()
      sign = sign_between(segment, x, cuts[i].value())
      if sign == 0 { continue }
      if sign == -last_sign {
        site: Site = if last_end != cuts[i - 1] {
          :along(Stretch { start: last_end.value(), end: x })
        } else if peak_model.jumps(curve, x) {
          :jump(x)
        } else {
          :at(cuts[i - 1])
        }

        found.push(Flip { to_positive: sign > 0, site })
      }

      last_sign = sign
      last_end = cuts[i]
    }
  }

  found
}
