import ./samples { Plan, beam_of }
import ./solution

fn shear_rows(lines: Str) -> List<Row> {
  curve = solution.solve(beam_of(lines)).answer.curve(piece => piece.shear)
  draw(curve, peaks.find(curve), :filled)
}

test "a jump is drawn on both sides of the axis" {
  rows = shear_rows("length 4; pin at 0; pin at 4; point 8 at 1")
  expect rows.map(row => row.label) == ["6", "5", "4", "3", "2", "1", "0", "-1", "-2"]
  expect rows[0].picture == "#".repeat(16) + " ".repeat(45)
  expect rows[6].picture == "-".repeat(61)
  expect rows[8].picture == " ".repeat(15) + "#".repeat(46)
}

test "a spike that's narrower than a column still shows" {
  rows = shear_rows("length 60; pin at 0; pin at 60; point -50 at 20.1; point 50 at 20.2")
  expect rows[0] == Row { label: "50", picture: " ".repeat(20) + "#" + " ".repeat(40) }
}

// Each span is one column wide, and an inner one has a sagging moment of wL^2/24 in its middle.
test "a hump between two columns still shows, though it isn't the highest" {
  pins = List.filled_by(61, i => "pin at {i}").join("; ")
  solved = solution.solve(beam_of("length 60; spread 24 from 0 to 60; {pins}"))
  curve = solved.answer.curve(piece => piece.moment)
  rows = draw(curve, peaks.find(curve), :filled)
  row = rows.first_where(each => each.label == "1") else panic("the scale has a 1")
  for span in 5..55 { expect row.picture[span..span + 2].has('#') }
}

test "a curve of zeros is just the axis" {
  expect shear_rows("length 1; fixed at 0") == [Row { label: "0", picture: "-".repeat(61) }]
}

test "a sag is drawn below the axis, and fits" (plan: Plan) {
  solved = solution.solve(beam_of(plan.text())) catch _ { return }
  curve = solved.answer.curve(piece => piece.sag)
  found = peaks.find(curve)
  rows = draw(curve, found, :hanging)
  expect rows.size <= 17
  for column in 0..=60 { expect rows.any(row => row.picture[column] == '*') }
  if found.negative is none { expect rows[0].label == "0" }
}
