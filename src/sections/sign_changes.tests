import ../beam { Beam }
import ../read_back { check_spot }
import ../reading { Reader, section }
import ../samples { Exponent, Pairing, Plan, beam_of, section_of }
import ../sign_model
import ../solution

const title = "Where bending changes sign"

fn listed(lines: Str) -> Text {
  section_of(lines, title).map(line => Text(line.trim())).join("; ")
}

expect listed("length 4; fixed at 0") == "Nowhere."
expect listed("length 4; pin at 0; pin at 4; point 1 at 1") == "Nowhere."

expect listed("length 4; fixed at 0; fixed at 4; point 1 at 2")
  == "hogging to sagging  at x = 1; sagging to hogging  at x = 3"

expect listed("length 4; pin at 0; pin at 4; couple 1 at 4/3")
  == "hogging to sagging  in a jump at x = 4/3"

test "a hinge is listed only if the sign changes there" {
  expect listed("length 4; fixed at 0; hinge at 2; fixed at 4; point 1 at 2") == "Nowhere."
  expect listed("length 4; fixed at 0; hinge at 2; fixed at 4; spread 1 from 0 to 4") == "Nowhere."
  expect listed("length 4; fixed at 0; hinge at 2; pin at 4; point 1 at 3")
    == "hogging to sagging  at x = 2"
}

test "a stretch with no moment is listed only between different signs, jumps or not" {
  gap = "length 4; fixed at 4; couple 1 at 0; couple -1 at 1; point 1 at 1.5; point -1 at 1.5"
  expect listed("{gap}; couple -1 at 2") == "sagging to hogging  all the way from x = 1 to 2"
  expect listed("{gap}; couple 1 at 2") == "Nowhere."
}

test "a jump from 0 is still a jump" {
  expect listed("length 4; fixed at 4; couple 2 at 0; point 1 at 0; couple -1 at 2")
    == "sagging to hogging  in a jump at x = 2"
}

test "a dip that's a hair below 0 changes sign twice, and one that only touches doesn't" {
  dip = "length 2; fixed at 2; point 2 at 0; spread -2 from 0 to 2; couple 1 at 0"
  expect listed(dip) == "Nowhere."
  expect listed("{dip}; couple -2e-60 at 0")
    == "sagging to hogging  at x between 0.999999 and 1.000000; "
      + "hogging to sagging  at x between 1.000000 and 1.000001"
}

fn check_with_model(subject: Beam) {
  solved = solution.solve(subject) catch _ { return }
  var out = Page()
  write(edit out, solved.answer)
  var text = Reader(section(out.text, title))
  flips = sign_model.flips(solved.answer.curve(piece => piece.moment))
  if flips.is_empty() { text.says("Nowhere.") }
  for flip in flips {
    text.says(if flip.to_positive { "hogging to sagging" } else { "sagging to hogging" })
    match flip.site {
      :at(x) => check_spot(edit text, :at(x))
      :along(stretch) => check_spot(edit text, :along(stretch))
      :jump(x) => {
        text.says("in a jump at x =")
        expect text.number() == x
      }
    }
  }

  expect text.is_done()
}

test "the printed changes of sign are the model's" (plan: Plan, exponent: Exponent) {
  check_with_model(beam_of(plan.text(exponent)))
}

test "so are those of a mirrored beam" (plan: Plan, pairing: Pairing) {
  check_with_model(plan.paired(pairing))
}
