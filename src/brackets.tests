import ./beam
import ./ratio { fraction, whole }

type Place = Int where 0 <= it <= 4
type Power = Int where 0 <= it <= 3
data Drawn { factor: i8, unknown: Bool, start: Place, power: Power }

const values: List<Ratio> = [fraction(-7, 3)]
const stretches: List<Stretch> = beam.stretches_between([0, 1, 2, 3, 4].map(n => whole(n)))

fn formula_of(drawn: [Drawn]) -> Formula {
  formula(drawn.map(each => Term {
    factor: whole(each.factor),
    unknown: if each.unknown { some(0) } else { none },
    start: whole(each.start),
    power: each.power,
  }))
}

test "the pieces have the formula's values" (drawn: [Drawn; 4]) {
  curve = formula_of(drawn)
  for i, piece in curve.pieces(stretches, values) {
    for x in [whole(i), fraction(3 * i + 1, 3)] { expect piece.at(x) == curve.at(x).value(values) }
  }
}

test "an integral starts at 0, never jumps and has the formula as its derivative" (
  drawn: [Drawn; 4],
) {
  curve = formula_of(drawn)
  pieces = curve.pieces(stretches, values)
  var reached = whole(0)
  for i, integral in curve.integral(whole(4)).pieces(stretches, values) {
    expect integral.derivative() == pieces[i]
    expect integral.at(whole(i)) == reached
    reached = integral.at(whole(i + 1))
  }
}

test "starting later only clears what's before the cut" (drawn: [Drawn; 4], cut: Place) {
  curve = formula_of(drawn)
  pieces = curve.pieces(stretches, values)
  for i, piece in curve.starting_at(whole(cut)).pieces(stretches, values) {
    expect piece == if i < cut { poly.zero() } else { pieces[i] }
  }
}

test "like terms are collected" {
  term = Term { factor: whole(2), start: whole(1) }
  expect formula([term, term]).terms == [Term { ..term, factor: whole(4) }]
  expect formula([term]).neg().plus([term]).terms.is_empty()
}
