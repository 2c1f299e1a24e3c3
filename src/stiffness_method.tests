// A second way to solve a beam, for comparison: the direct stiffness method, which is exact at the
// stations. It shares nothing with the program but its fractions.
import ./ratio { Ratio, fraction, whole }
import ./samples { Plan }

// For each station: how it moves, and what its support (if any) does to the beam.
pub data Outcome { sag: Ratio, slope_to_right: Ratio, force_up: Ratio, clockwise: Ratio }

// Returns none if the beam has no single position of rest.
pub fn outcomes(plan: Plan) -> List<Outcome>? {
  // Station i has the freedoms 3i (sag), 3i + 1 (slope) and 3i + 2 (slope left of a hinge).
  size = 3 * (plan.last + 1)
  beam_rows = assemble(plan, size)
  var rows = copy beam_rows
  for i in 0..=plan.last {
    holder = plan.stations[i].holder
    if holder is :spring(rate) { rows[3 * i][3 * i] = rows[3 * i][3 * i].add(whole(rate)) }
    if holder is :pin | :roller | :fixed { hold_still(edit rows, 3 * i) }
    if holder is :fixed { hold_still(edit rows, 3 * i + 1) }
    if not plan.has_hinge(i) { hold_still(edit rows, 3 * i + 2) }
  }

  moves = try gauss_jordan(rows)
  List.filled_by(plan.last + 1, i => Outcome {
    sag: moves[3 * i],
    slope_to_right: moves[3 * i + 1],
    force_up: unbalanced(beam_rows[3 * i], moves).neg(),
    clockwise: unbalanced(beam_rows[3 * i + 1], moves),
  })
}

// The stiffness matrix, with the loads as its last column.
fn assemble(plan: Plan, size: Size) -> List<List<Ratio>> {
  var rows = List.filled(size, List.filled(size + 1, whole(0)))
  for i in 0..=plan.last {
    rows[3 * i][size] = whole(plan.stations[i].point)
    rows[3 * i + 1][size] = whole(plan.couple_at(i))
  }

  for i, span in plan.stations[..plan.last] {
    length = fraction(span.thirds_to_next, 3)
    freedoms = [3 * i, 3 * i + 1, 3 * i + 3, 3 * i + if plan.has_hinge(i + 1) { 5 } else { 4 }]
    levers = [whole(1), length, whole(1), length]
    (a, b) = (span.spread.0 + plan.overall, span.spread.1 + plan.overall)
    sixtieths = [21 * a + 9 * b, 3 * a + 2 * b, 9 * a + 21 * b, -2 * a - 3 * b]
    pattern = [[12, 6, -12, 6], [6, 4, -6, 2], [-12, -6, 12, -6], [6, 2, -6, 4]]
    scale = whole(span.stiffness).div(length.mul(length).mul(length))
    for r in 0..4 {
      edit row = rows[freedoms[r]]
      row[size] = row[size].add(fraction(sixtieths[r], 60).mul(length).mul(levers[r]))
      for c in 0..4 {
        entry = whole(pattern[r][c]).mul(scale).mul(levers[r]).mul(levers[c])
        row[freedoms[c]] = row[freedoms[c]].add(entry)
      }
    }
  }

  rows
}

fn hold_still(edit rows: List<List<Ratio>>, freedom: Int) {
  rows[freedom] = List.filled_by(rows.size + 1, c => whole(if c == freedom { 1 } else { 0 }))
}

fn unbalanced(row: [Ratio], moves: [Ratio]) -> Ratio {
  ratio.sum(List.filled_by(moves.size, c => row[c].mul(moves[c]))).sub(row[moves.size])
}

fn gauss_jordan(take rows: List<List<Ratio>>) -> List<Ratio>? {
  size = rows.size
  for c in 0..size {
    offset = try rows[c..].find_where(row => not row[c].is_zero())
    rows.swap(c, c + offset)
    pivot = rows[c].map(entry => entry.div(rows[c][c]))
    for edit row in rows {
      factor = row[c]
      if factor.is_zero() { continue }
      for k in c..=size { row[k] = row[k].sub(factor.mul(pivot[k])) }
    }

    rows[c] = pivot
  }

  rows.map(row => row[size])
}
