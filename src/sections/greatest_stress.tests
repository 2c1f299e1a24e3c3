import ../peak_model
import ../ratio
import ../read_back { check_greatest }
import ../reading { section, ten_to }
import ../report
import ../samples { Exponent, Moduli, Pairing, Plan, beam_of, description_of, words_of }
import ../solution { Solution }

fn stress_on(lines: Str) -> Text { words_of(lines, "Greatest bending stress") }

expect stress_on("length 4; fixed at 0; point 1 at 4") == ""
expect stress_on("length 4; fixed at 0; modulus 2") == "The beam doesn't bend."

expect stress_on("units N mm; length 4; fixed at 0; point 1 at 4; modulus 3")
  == "hogging 4/3 N/mm^2 (about 1.333333) at x = 0"

test "at a step in the modulus, the weaker side counts" {
  simple = "length 6; pin at 0; pin at 6; {each("point 6 at 3", "spread 2 from 0 to 6")}; modulus 3"
  expect stress_on("{simple}; modulus 1 from 0 to 3") == "sagging 9 just left of x = 3"
  expect stress_on("{simple}; modulus 1 from 3 to 6") == "sagging 9 just right of x = 3"
  expect stress_on("{simple}; modulus 3 from 3 to 6") == "sagging 3 at x = 3"
}

// The moment is 9 in the middle and 5 at each step.
test "a weaker stretch can match or beat the place where bending is greatest" {
  plated = "length 6; pin at 0; pin at 6; spread 2 from 0 to 6; modulus 0.0006 from 1 to 5"
  expect stress_on("{plated}; modulus 0.0004") == "sagging 15000 at x = 3"
  expect stress_on("{plated}; modulus 1/3000")
    == "sagging 15000 just left of x = 1 and at x = 3 and just right of x = 5"
  expect stress_on("{plated}; modulus 0.0002")
    == "sagging 25000 just left of x = 1 and just right of x = 5"
}

test "the greatest stress can be sagging where the greatest bending is hogging" {
  propped = "length 8; fixed at 0; pin at 8; spread 1 from 0 to 8"
  expect words_of(propped, "Where bending is greatest") == "hogging 8 at x = 0"
  expect stress_on("{propped}; modulus 1; modulus 2 from 0 to 2") == "sagging 4.5 at x = 5"
}

test "of the places that tie for bending, only the weakest have the greatest stress" {
  weak_end = "modulus 2; modulus 1 from 3 to 4"
  expect stress_on("length 4; fixed at 0; fixed at 4; point 2 at 2; {weak_end}")
    == "hogging 1 at x = 4"
  expect stress_on("length 4; fixed at 0; couple 3 at 4; {weak_end}")
    == "hogging 3 all the way from x = 3 to 4"
}

// The moment jumps from -2 to 6.
test "where the moment jumps at a step, each side has its own modulus" {
  turned = "length 4; pin at 0; pin at 4; couple 8 at 1; modulus 1 from 0 to 1"
  expect stress_on("{turned}; modulus 2") == "sagging 3 just right of x = 1"
  expect stress_on("{turned}; modulus 3")
    == "sagging 2 just right of x = 1 hogging 2 just left of x = 1"
  expect stress_on("{turned}; modulus 4") == "hogging 2 just left of x = 1"
}

// The moment is 1/(9 sqrt(3)), which is printed to seven places.
test "a stress has digits that the printed moment doesn't" {
  expect stress_on("length 1; pin at 0; pin at 1; spread 0 to 1 from 0 to 1; modulus 1e-12")
    == "sagging between 64150029909.958418 and 64150029909.958419 "
      + "at x between 0.577350 and 0.577351"
}

// The model's stress curve. It goes by the moduli that were drawn, and not those that were read.
fn stresses_in(solved: Solution, drawn: Moduli, exponent: Exponent) -> List<Segment> {
  twelfth = solved.beam.length.div(ratio.whole(12))
  pieces = solved.answer.pieces
  steps = List.filled_by(13, i => twelfth.mul(ratio.whole(i)))
  beam.stretches_between(steps + pieces.map(piece => piece.stretch.end)).map(stretch => {
    piece = pieces.first_where(each => each.stretch.covers(stretch)) else panic("there's no gap")
    own = drawn.twelfths[steps.count(x => x.is_at_most(stretch.start)) - 1]
    factor = ratio.fraction(1, own else drawn.usual).mul(ten_to(-exponent))
    Segment { stretch, formula: piece.moment.scaled(factor) }
  })
}

fn check_stress(subject: Beam, drawn: Moduli, exponent: Exponent) {
  solved = solution.solve(subject) catch _ { return }
  length = "length {subject.length.numerator}/{subject.length.denominator}"
  moduli = description_of("{length}; {drawn.text(subject.length, exponent)}").moduli
  printed = section(report.write(solved, moduli, shows_working: false), "Greatest bending stress")
  stresses = stresses_in(solved, drawn, exponent)
  unit_text = if subject.units is none { "" } else { "kN/m^2" }
  check_greatest(printed, peak_model.top(stresses), peak_model.bottom(stresses), unit_text)
}

test "the printed stress is the model's, however large or small" (
  plan: Plan,
  drawn: Moduli,
  exponent: Exponent,
) {
  check_stress(beam_of("units kN m; {plan.text()}"), drawn, exponent)
}

test "the printed stress names every tie" (plan: Plan, pairing: Pairing, drawn: Moduli) {
  var mirrored = drawn
  for i in 0..6 { mirrored.twelfths[11 - i] = drawn.twelfths[i] }
  check_stress(plan.paired(pairing), mirrored, 0)
}
