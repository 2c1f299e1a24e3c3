// Each check has to catch a wrong answer, or it would guarantee nothing.
import ./ratio { one, whole }
import ./samples { beam_of }
import ./solution

const loads: Str = "point 3 at 1; couple 2 at 3; spread 1 to 4 from 2 to 9"

fn held_by(lines: Str) -> Beam { beam_of("length 10; {loads}; {lines}") }
fn busy() -> Beam { held_by("fixed at 0; hinge at 4; pin at 6; spring 2 at 10") }
fn answer_for(subject: Beam) -> Answer { solution.solve(subject).answer }

test "the totals are those of plain statics" {
  sums = totals(busy(), answer_for(busy()).reactions)
  expect sums.load_down == ratio.fraction(41, 2) and sums.load_clockwise == ratio.fraction(227, 2)
}

test "a wrong force or moment doesn't balance" {
  var wrong = answer_for(busy())
  edit reaction = wrong.reactions[each(0..3)]
  if each(true, false) {
    reaction.force = reaction.force.add(one())
  } else {
    reaction.moment = reaction.moment.add(one())
  }

  expect not is_balanced(busy(), wrong) and not curves_follow(busy(), wrong)
}

test "an answer for other supports balances, but doesn't obey these" {
  (real, other) = each(
    ("pin at 0; pin at 6; pin at 10", "pin at 0; spring 9 at 6; pin at 10"),
    ("pin at 0; spring 8 at 6; pin at 10", "pin at 0; spring 9 at 6; pin at 10"),
    ("fixed at 0; pin at 10", "pin at 0; pin at 10"),
    ("pin at 0; pin at 10", "fixed at 0; pin at 10"),
    ("fixed at 0; hinge at 2; pin at 10", "fixed at 0; pin at 10"),
  )
  wrong = answer_for(held_by(other))
  expect is_balanced(held_by(real), wrong) and curves_follow(held_by(real), wrong)
  expect not obeys_supports(held_by(real), wrong)
}

test "a change to any one curve of any piece is caught" {
  var wrong = answer_for(busy())
  change = poly.shifted_power(whole(0), each(0, 1))
  edit piece = wrong.pieces[each(0..7)]
  match each(0..5) {
    0 => piece.load = piece.load.add(change)
    1 => piece.shear = piece.shear.add(change)
    2 => piece.moment = piece.moment.add(change)
    3 => piece.slope = piece.slope.add(change)
    else => piece.sag = piece.sag.add(change)
  }

  expect not curves_follow(busy(), wrong)
}

test "a kink with no hinge, a wrong stiffness and a missing piece are caught" {
  plain = held_by("fixed at 0; pin at 10")
  expect not curves_follow(plain, answer_for(held_by("fixed at 0; hinge at 2; pin at 10")))
  expect not curves_follow(plain, answer_for(held_by("fixed at 0; stiffness 2; pin at 10")))
  expect not curves_follow(plain, Answer { ..answer_for(plain), pieces: [] })
}

// A change to one curve of one piece breaks several rules at once. Each of these breaks just one.
test "a fixed support that has sunk is caught" {
  subject = held_by("fixed at 0")
  var wrong = answer_for(subject)
  for edit piece in wrong.pieces { piece.sag = piece.sag.add(poly.constant(one())) }
  expect curves_follow(subject, wrong) and not obeys_supports(subject, wrong)
}

test "a spring or a pin that takes a moment is caught" {
  var wrong = answer_for(busy())
  wrong.reactions[each(1, 2)].moment = one()
  expect not obeys_supports(busy(), wrong)
}

fn cantilever(lines: Str) -> Beam { beam_of("length 10; fixed at 0; {lines}") }

test "a curve that goes on from another load's is caught, wherever the swap is" {
  // Both loads weigh 10 and turn the wall by 50, so the curves start and end alike.
  subject = cantilever("spread 1 from 0 to 10")
  right = answer_for(subject).pieces[0]
  var wrong = answer_for(subject)
  edit piece = wrong.pieces[0]
  load = poly.of([whole(2), ratio.fraction(-3, 5), ratio.fraction(3, 50)])
  shear = integral(load.neg(), whole(10))
  moment = integral(shear, whole(-50))
  slope = integral(moment.neg(), whole(0))
  piece = Piece { ..right, load, shear, moment, slope, sag: integral(slope, whole(0)) }
  kept = each(0..=4)
  if kept > 0 { piece.load = right.load }
  if kept > 1 { piece.shear = right.shear }
  if kept > 2 { piece.moment = right.moment }
  if kept > 3 { piece.slope = right.slope }
  expect piece.shear.at(whole(10)).is_zero() and piece.moment.at(whole(10)).is_zero()
  expect is_balanced(subject, wrong) and obeys_supports(subject, wrong)
  expect not curves_follow(subject, wrong)
}

fn integral(curve: Poly, constant: Ratio) -> Poly {
  terms = curve.coefficients
  poly.of([constant] + List.filled_by(terms.size, n => terms[n].div(whole(n + 1))))
}

test "a piece that runs past loads is caught, even if they balance one another" {
  subject = cantilever("couple 1 at 2; couple -1 at 3")
  wrong = answer_for(cantilever(""))
  expect is_balanced(subject, wrong) and obeys_supports(subject, wrong)
  expect not curves_follow(subject, wrong)
}

test "a missing support force is caught" {
  subject = held_by("pin at 0; pin at 5; pin at 10")
  var wrong = answer_for(subject)
  _ = wrong.reactions.pop()
  expect not is_balanced(subject, wrong) and not obeys_supports(subject, wrong)
  expect not curves_follow(subject, wrong)
}
