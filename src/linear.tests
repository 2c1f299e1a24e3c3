import ./ratio { fraction, whole }

type Small = Int where -2 <= it <= 2

// The last number is the constant.
fn sum_of(row: [Int]) -> Sum {
  var sum = Sum()
  for i, n in row {
    sum.add(whole(n), if i + 1 < row.size { some(i) } else { none })
  }

  sum
}

test "equations are solved just when their determinant isn't 0" (rows: [[Small; 4]; 3]) {
  [a, b, c] = rows
  determinant = a[0] * (b[1] * c[2] - b[2] * c[1])
    - a[1] * (b[0] * c[2] - b[2] * c[0])
    + a[2] * (b[0] * c[1] - b[1] * c[0])
  equations = rows.map(row => sum_of(row.map(n => Int(n))))
  found = solve(equations)
  expect (found is none) == (determinant == 0)
  if found is some(solved) {
    for equation in equations { expect equation.value(solved.values).is_zero() }
    for step in solved.steps { expect step.reduced.value(solved.values).is_zero() }
  }
}

test "the shortest equation goes first" {
  solved = solve([sum_of([2, 1, -5]), sum_of([0, 3, -1])]) else panic("these can be solved")
  expect solved.steps.map(step => (step.equation, step.unknown)) == [(1, 1), (0, 0)]
  expect solved.values == [fraction(7, 3), fraction(1, 3)]
}
