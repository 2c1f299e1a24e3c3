// Each check has to catch a wrong answer, or it would guarantee nothing.
import ./ratio { one, whole }
import ./samples { beam_of }
import ./solution

const loads: Str = "point 3 at 1; couple 2 at 3; spread 1 to 4 from 2 to 9"

fn held_by(lines: Str) -> Beam { beam_of("length 10; {loads}; {lines}") }
fn busy() -> Beam { held_by("fixed at 0; hinge at 4; pin at 6; spring 2 at 10") }
fn answer_for(subject: Beam) -> Answer { solution.solve(subject).answer }

test "the totals are those of plain statics" {
  sums = totals(busy(), answer_for(busy()).reactions)
  expect sums.load_down == ratio.fraction(41, 2) and sums.load_clockwise == ratio.fraction(227, 2)
}

test "a wrong force or moment doesn't balance" {
  var wrong = answer_for(busy())
  edit reaction = wrong.reactions[each(0..3)]
  if each(true, false) {
    reaction.force = reaction.force.add(one())
  } else {
    reaction.moment = reaction.moment.add(one())
  }

  expect not is_balanced(busy(), wrong) and not curves_follow(busy(), wrong)
}

test "an answer for other supports balances, but doesn't obey these" {
  (real, other) = each(
    ("pin at 0; pin at 6; pin at 10", "pin at 0; spring 9 at 6; pin at 10"),
    ("pin at 0; spring 8 at 6; pin at 10", "pin at 0; spring 9 at 6; pin at 10"),
    ("fixed at 0; pin at 10", "pin at 0; pin at 10"),
    ("pin at 0; pin at 10", "fixed at 0; pin at 10"),
    ("fixed at 0; hinge at 2; pin at 10", "fixed at 0; pin at 10"),
  )
  wrong = answer_for(held_by(other))
  expect is_balanced(held_by(real), wrong) and curves_follow(held_by(real), wrong)
  expect not obeys_supports(held_by(real), wrong)
}

test "a change to any one curve of any piece is caught" {
  var wrong = answer_for(busy())
  change = poly.shifted_power(whole(0), each(0, 1))
  edit piece = wrong.pieces[each(0..7)]
  match each(0..5) {
    0 => piece.load = piece.load.add(change)
    1 => piece.shear = piece.shear.add(change)
    2 => piece.moment = piece.moment.add(change)
    3 => piece.slope = piece.slope.add(change)
    else => piece.sag = piece.sag.add(change)
  }

  expect not curves_follow(busy(), wrong)
}

test "a kink with no hinge, a wrong stiffness and a missing piece are caught" {
  plain = held_by("fixed at 0; pin at 10")
  expect not curves_follow(plain, answer_for(held_by("fixed at 0; hinge at 2; pin at 10")))
  expect not curves_follow(plain, answer_for(held_by("fixed at 0; stiffness 2; pin at 10")))
  expect not curves_follow(plain, Answer { ..answer_for(plain), pieces: [] })
}
