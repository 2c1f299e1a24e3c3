import ../ratio { fraction }
import ../reading { Reader, section }
import ../samples { Exponent, Plan, answers_to, beam_of, section_of }
import ../solution

fn chosen(lines: Str) -> Text { section_of(lines, "At chosen places").join("\n") }

test "shear jumps at a point load, moment at a couple and slope at a hinge" {
  beam = "units N m; length 4; fixed at 0; hinge at 2; pin at 4; point 3 at 2; couple 2 at 1"
  expect chosen("{beam}; ask at 2; ask at 0; ask at 1; ask at 4/2") == """
    At x = 0:
      shear   3 N
      moment  -8 N m
      slope   0
      sag     0 m

    At x = 1:
      shear   3 N
      moment  -5 N m just left
              -3 N m just right
      slope   6.5
      sag     3.5 m

    At x = 2:
      shear   3 N just left
              0 N just right
      moment  0 N m
      slope   8 just left
              -5.5 just right
      sag     11 m
    """
}

expect chosen("length 4; fixed at 0") == ""

// Stations are at thirds, so these fall both on them and between them.
type Sixths = Int where 0 <= it <= 32

test "each place is given once, from the left, with the curves' values on each side" (
  plan: Plan,
  exponent: Exponent,
  wanted: [Sixths; 6],
) {
  last = 2 * plan.thirds_at(plan.last)
  asked = wanted.map(sixths => sixths % (last + 1))
  lines = "units kN m; {plan.text(exponent)}; {asked.map(each => "ask at {each}/6").join("; ")}"
  printed = answers_to(lines) else return
  pieces = solution.solve(beam_of(lines)).answer.pieces
  var text = Reader(section(printed, "At chosen places").map(line => line.replace(":", "")))
  for sixths in 0..=last {
    if not asked.has(sixths) { continue }
    x = fraction(sixths, 6)
    text.says("At x =")
    expect text.number() == x
    touching = pieces.filter(piece => piece.stretch.has(x))
    for i, (name, units) in [("shear", "kN"), ("moment", "kN m"), ("slope", ""), ("sag", "m")] {
      sides = touching.map(each => [each.shear, each.moment, each.slope, each.sag][i].at(x))
      text.says(name)
      expect text.value(units) == sides[0]
      if sides.last() == sides[0] { continue }
      text.says("just left")
      expect text.value(units) == sides[1]
      text.says("just right")
    }
  }

  expect text.is_done()
}
