import ./beam { Stretch }
import ./peak_model
import ./peaks
import ./piecewise { Segment }
import ./poly
import ./ratio { fraction, whole }
import ./reading { exact_number }
import ./sample_curves { upside_down }
import ./samples { Plan, Positive, Small, beam_of }
import ./solution

fn shear_rows(lines: Str) -> List<Row> {
  curve = solution.solve(beam_of(lines)).answer.curve(piece => piece.shear)
  shaded(peaks.survey(curve))
}

test "a jump is drawn on both sides of the axis" {
  rows = shear_rows("length 4; pin at 0; pin at 4; point 8 at 1")
  expect rows.map(row => row.label) == ["6", "5", "4", "3", "2", "1", "0", "-1", "-2"]
  expect rows[0].picture == "#".repeat(16) + " ".repeat(45)
  expect rows[6].picture == "-".repeat(61)
  expect rows[8].picture == " ".repeat(15) + "#".repeat(46)
}

test "a spike that's narrower than a column still shows" {
  rows = shear_rows("length 60; pin at 0; pin at 60; point -50 at 20.1; point 50 at 20.2")
  expect rows[0] == Row { label: "50", picture: " ".repeat(20) + "#" + " ".repeat(40) }
}

test "a dip that takes in a column shows there" {
  rows = shear_rows("length 6; fixed at 0; point 10 at 2.96; point -10 at 3.14; point 10 at 6")
  for row in rows[..10] { expect row.picture == "#".repeat(30) + "  " + "#".repeat(29) }
}

// The shear steps from 2 to 3 or the other way, with a spike of 9 in the step.
test "a hump goes to the column that reaches further, even if it's nearer the other" {
  rising = "point -7 at 20.1; point 6 at 20.2; point 3 at 60"
  falling = "point -6 at 20.8; point 7 at 20.9; point 2 at 60"
  (loads, column) = each((rising, 21), (falling, 20))
  rows = shear_rows("length 60; fixed at 0; {loads}")
  expect rows[0] == Row { label: "9", picture: "#".pad_start(column + 1).pad_end(61) }
}

// Each span is one column wide, and an inner one has a sagging moment of wL^2/24 in its middle.
test "a hump between two columns still shows, though it isn't the highest" {
  pins = List.filled_by(61, i => "pin at {i}").join("; ")
  solved = solution.solve(beam_of("length 60; spread 24 from 0 to 60; {pins}"))
  curve = solved.answer.curve(piece => piece.moment)
  rows = shaded(peaks.survey(curve))
  row = rows.first_where(each => each.label == "1") else panic("the scale has a 1")
  for span in 5..55 { expect row.picture[span..span + 2].has('#') }
}

test "a curve of zeros is just the axis" {
  expect shear_rows("length 1; fixed at 0") == [Row { label: "0", picture: "-".repeat(61) }]
}

test "a sag is drawn below the axis, and fits" (plan: Plan) {
  solved = solution.solve(beam_of(plan.text())) catch _ { return }
  curve = solved.answer.curve(piece => piece.sag)
  found = peaks.survey(curve)
  rows = hanging(found)
  expect rows.size <= 17
  for column in 0..=60 { expect rows.any(row => row.picture[column] == '*') }
  if found.peaks.negative is none { expect rows[0].label == "0" }
}

// One stretch of a generated curve: t (1 - t) times a polynomial, plus a straight line, as t runs
// from 0 to 1. A narrow one may fit between two columns.
data Wave { width: Positive, is_narrow: Bool, line: [Small; 2], humps: [Small; 3] }

fn curve_of(waves: [Wave]) -> List<Segment> {
  stretched(waves, waves.map(wave => fraction(wave.width, if wave.is_narrow { 100 } else { 1 })))
}

fn stretched(waves: [Wave], widths: [Ratio]) -> List<Segment> {
  var curve = List<Segment>(), start = whole(0)
  for i, wave in waves {
    width = widths[i]
    t = poly.shifted_power(start, 1).scaled(whole(1).div(width))
    var formula = poly.constant(whole(wave.line[0])).add(t.scaled(whole(wave.line[1])))
    var hump = t.sub(t.mul(t)).scaled(whole(10))
    for size in wave.humps {
      formula = formula.add(hump.scaled(whole(size)))
      hump = hump.mul(t)
    }

    curve.push(Segment { stretch: Stretch { start, end: start.add(width) }, formula })
    start = start.add(width)
  }

  curve
}

test "the columns on either side of a place reach as far as the curve does" (waves: [Wave; 5]) {
  curve = curve_of(waves)
  length = curve[curve.size - 1].stretch.end
  rows = hanging(peaks.survey(curve))
  labels = rows.map(row => exact_number(row.label))
  half_row = if rows.size > 1 { labels[1].sub(labels[0]).div(whole(2)) } else { whole(0) }
  for segment in curve {
    for step in 0..16 {
      x = segment.stretch.start.add(segment.stretch.length().mul(fraction(step, 16)))
      left = x.div(length).mul(whole(60)).floor().to_int() else panic("it's below 60")
      marks = rows.map(row => row.picture[left..left + 2].has('*'))
      lowest = marks.find(true) else panic("every column has a mark")
      highest = marks.find_last_where(is_marked => is_marked) else panic("it has a first one")
      reach = Stretch { start: labels[lowest].sub(half_row), end: labels[highest].add(half_row) }
      expect reach.has(segment.formula.at(x))
    }
  }
}

// How many rows up a height is drawn. A height below the axis has none.
fn rows_up(height: Ratio, step: Ratio) -> Int {
  max(height.div(step).add(fraction(1, 2)).floor().to_int() else panic("it's on the chart"), 0)
}

// How high the curve goes on a stretch that may cut across its segments, by the model.
fn height_within(curve: [Segment], window: Stretch) -> Ratio {
  parts = curve.filter(each => each.stretch.overlaps(window)).map(each => {
    start = ratio.higher(each.stretch.start, window.start)
    Segment { ..each, stretch: Stretch { start, end: ratio.lower(each.stretch.end, window.end) } }
  })

  peak_model.top(parts).map(top => top.size.value()) else whole(0)
}

// Checks the shading on one side of the axis. `rows` run outward from it, `step` apart.
fn check_side(curve: [Segment], rows: [Row], step: Ratio) {
  length = curve[curve.size - 1].stretch.end
  places = List.filled_by(61, i => length.mul(fraction(i, 60)))
  shown = List.filled_by(61, i => rows.count(row => row.picture[i] == '#'))
  own = places.map(x => {
    sides = curve.filter(each => each.stretch.has(x)).map(each => rows_up(each.formula.at(x), step))
    sides.max() else panic("it's on the curve")
  })

  // No hump is lost, and it goes to a column that was at least as high as the one across from it.
  var may_show = own.map(height => List.filled(1, height))
  for left in 0..60 {
    hump =
      rows_up(height_within(curve, Stretch { start: places[left], end: places[left + 1] }), step)
    higher = [left, left + 1].filter(i => own[i] == max(own[left], own[left + 1]))
    expect higher.any(i => shown[i] >= hump)
    for i in higher { may_show[i].push(max(hump, own[i])) }
  }

  // Each column shows its own place or one of those humps, and is solid from the axis.
  for i in 0..=60 {
    expect may_show[i].has(shown[i])
    expect rows[..shown[i]].all(row => row.picture[i] == '#')
  }
}

fn check_shading(curve: [Segment]) {
  rows = shaded(peaks.survey(curve))
  axis = rows.find_where(row => row.label == "0") else panic("there's an axis")
  step = if rows.size > 1 {
    exact_number(rows[0].label).sub(exact_number(rows[1].label))
  } else {
    whole(1)
  }

  check_side(curve, rows[..axis].reversed(), step)
  check_side(upside_down(curve), rows[axis + 1..], step)
}

test "a beam's shear and moment are shaded to each column's own place, or a hump beside it" (
  plan: Plan,
) {
  solved = solution.solve(beam_of(plan.text())) catch _ { return }
  check_shading(solved.answer.curve(piece => piece.shear))
  check_shading(solved.answer.curve(piece => piece.moment))
}

// Stretches are a few quarters of a column wide, so they jump both on columns and between them, and
// one is widened to fill the chart. Like a moment, each is at most a cubic.
test "the same goes for a curve that's crowded with humps, dips and jumps" (
  waves: [Wave; 8],
  wide: u8,
) {
  var quarters = waves.map(wave => Int(wave.width))
  quarters[Int(wide) % 8] += 240 - quarters.sum()
  cubics = waves.map(wave => Wave { ..wave, humps: [wave.humps[0], wave.humps[1], 0] })
  check_shading(stretched(cubics, quarters.map(each => fraction(each, 4))))
}
