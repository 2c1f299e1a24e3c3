import ./notation
import ./samples { Plan, beam_of }
import ./stiffness_method

// Each support's force, and its clockwise moment if it has one.
fn forces(lines: Str) -> Text {
  solve(beam_of(lines)).answer.reactions
    .map(reaction => {
      moment = if reaction.moment.is_zero() {
        ""
      } else {
        " turning {notation.exact(reaction.moment)}"
      }

      notation.exact(reaction.force) + moment
    })
    .join(", ")
}

fn sag(lines: Str, at: Int) -> Text {
  x = ratio.whole(at)
  pieces = solve(beam_of(lines)).answer.pieces
  piece = pieces.first_where(piece => piece.stretch.has(x)) else panic("it's on the beam")
  notation.exact(piece.sag.at(x))
}

// These answers come from the standard beam tables.
test "a simple span sags by 5wL^4/384EI, or by PL^3/48EI" {
  expect sag("length 2; stiffness 5; pin at 0; roller at 2; spread 3 from 0 to 2", 1) == "0.125"
  expect sag("length 2; pin at 0; roller at 2; point 1 at 1", 1) == "1/6"
}

test "a cantilever sags by PL^3/3EI, whichever way it faces" {
  expect forces("length 2; fixed at 0; point 5 at 2") == "5 turning -10"
  expect forces("length 2; fixed at 2; point 5 at 0") == "5 turning 10"
  expect sag("length 2; fixed at 0; point 5 at 2", 2) == "40/3"
  expect sag("length 2; fixed at 2; point 5 at 0", 0) == "40/3"
}

test "a clockwise couple on a cantilever's tip lowers it by ML^2/2EI" {
  expect sag("length 2; fixed at 0; couple 3 at 2", 2) == "6"
}

test "a prop takes 3wL/8" {
  expect forces("length 8; fixed at 0; roller at 8; spread 1 from 0 to 8") == "5 turning -8, 3"
}

test "two fixed ends under a triangle take 3wL/20 and 7wL/20, with wL^2/30 and wL^2/20" {
  expect forces("length 60; fixed at 0; fixed at 60; spread 0 to 1 from 0 to 60")
    == "9 turning -120, 21 turning 180"
}

test "three equal spans take 0.4 wL and 1.1 wL" {
  expect forces("length 3; pin at 0; pin at 1; pin at 2; pin at 3; spread 1 from 0 to 3")
    == "0.4, 1.1, 1.1, 0.4"
}

test "an overhang can pull on the far support" {
  expect forces("length 6; pin at 0; roller at 4; point 10 at 6") == "-5, 15"
}

test "a hinge passes on force but no moment" {
  expect forces("length 6; fixed at 0; hinge at 2; roller at 6; point 8 at 4") == "4 turning -8, 4"
}

test "a spring as stiff as the cantilever's tip takes half of the load there" {
  expect forces("length 1; fixed at 0; spring 3 at 1; point 2 at 1") == "1 turning -1, 1"
}

test "a cantilever whose inner half is twice as stiff sags by 3PL^3/16EI" {
  expect sag("length 2; stiffness 1; stiffness 2 from 0 to 1; fixed at 0; point 1 at 2", 2) == "1.5"
}

expect solve(beam_of("length 2; pin at 1")) fails CouldSwing { .. }

test "the stiffness method refuses the same beams, and solves the rest alike" (plan: Plan) {
  subject = beam_of(plan.text())
  outcomes = stiffness_method.outcomes(plan) else {
    expect solve(subject) fails CouldSwing { .. }
    return
  }

  found = solve(subject).answer
  var reactions = List<Reaction>()
  for i, outcome in outcomes {
    piece = found.pieces[min(i, plan.last - 1)]
    x = ratio.fraction(plan.thirds_at(i), 3)
    expect piece.sag.at(x) == outcome.sag and piece.slope.at(x) == outcome.slope_to_right
    if plan.stations[i].holder is not :nothing {
      reactions.push(Reaction { force: outcome.force_up, moment: outcome.clockwise })
    }
  }

  expect found.reactions == reactions
}
