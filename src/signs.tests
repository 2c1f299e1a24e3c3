import ./sample_curves { end_to_end }
import ./sign_model

// Shapes for t from 0 to 2, with the constant first.
const shapes: List<List<Int>> = [
  [],                // 0 all along
  [1],               // never 0
  [0, 1],            // 0 at the left end
  [2, -1],           // 0 at the right end
  [0, 0, 1],         // 0 and level at the left end
  [-1, 1],           // crosses at 1
  [1, -2, 1],        // touches at 1
  [-1, 3, -3, 1],    // crosses at 1, where it's level
  [-2, 0, 1],        // crosses at sqrt(2)
  [4, 0, -4, 0, 1],  // touches at sqrt(2)
  [0, 2, -3, 1],     // 0 at both ends, and crosses at 1
  [-1, 9, -12, 4],   // crosses three times
]

// Those from 12 on are upside down.
type Shape = Int where 0 <= it <= 23

fn check_with_model(chosen: [Shape]) {
  curve = end_to_end(chosen.map(i => shapes[i % 12].map(term => if i < 12 { term } else { -term })))
  (found, expected) = (changes(curve), sign_model.flips(curve))
  expect found.size == expected.size
  for i, change in found {
    expect change.to_positive == expected[i].to_positive
    expect match (change.passage, expected[i].site) {
      (:through(:exact(x)), :at(:exactly(y))) | (:jump(x), :jump(y)) => x == y
      (:through(:irrational(range)), :at(:near(x))) =>
        range.low.is_below(x) and x.is_below(range.high)
      (:along(stretch), :along(other)) => stretch == other
      else => false
    }
  }
}

test "each way of meeting 0 is told apart beside each other way" {
  check_with_model([each(0..24), each(0..24)])
}

test "a longer curve's changes are the model's" (chosen: [Shape; 6]) { check_with_model(chosen) }
