// Reads the printed working back, as an apprentice with a calculator would.
import ./ratio { fraction, whole }
import ./samples { Plan, beam_of }
import ./solution

// The formulas and equations, each on one line.
fn printed_lines(solved: Solution) -> List<Text> {
  var out = Page(), lines = List<Text>()
  write(edit out, solved)
  for line in out.text.lines() {
    if line.starts_with("      ") {
      lines[lines.size - 1].add(line)
    } else if line.starts_with("  ") or line.starts_with("From x = ") {
      lines.push(line.trim())
    }
  }

  lines
}

fn number(word: Str) -> Ratio { notation.read(word) else panic("a number was expected") }

fn raised(base: Ratio, power: Str) -> Ratio {
  var product = whole(1)
  for _ in 0..(power.to_int() else panic("a power was expected")) { product = product.mul(base) }
  product
}

fn factor_value(word: Str, known: Map<Text, Ratio>) -> Ratio {
  if word.strip_prefix("-") is some(rest) { return factor_value(rest, known).neg() }
  if known.get(word) is some(value) { return value }
  if word.strip_prefix("x^") is some(power) { return raised(known["x"], power) }
  (start, some(power)) =
    word.trim_prefix("<").cut_text(">^") else return number(word.trim_prefix("(").trim_suffix(")"))
  distance = known["x"].sub(number(start))
  if distance.sign() < 0 { whole(0) } else { raised(distance, power) }
}

fn evaluate(expression: Str, known: Map<Text, Ratio>) -> Ratio {
  var total = whole(0), term = whole(1)
  for word in expression.replace("<x - ", "<").words() {
    if word is "+" | "-" {
      total = total.add(term)
      term = whole(if word == "+" { 1 } else { -1 })
    } else {
      term = term.mul(factor_value(word, known))
    }
  }

  total.add(term)
}

fn unknowns_of(solved: Solution) -> Map<Text, Ratio> {
  var known = Map<Text, Ratio>()
  for unknown, value in solved.solved.values { known[name(solved, unknown)] = value }
  known
}

test "every equation that's printed is true of the answer" (plan: Plan) {
  solved = solution.solve(beam_of(plan.text())) catch _ { return }
  known = unknowns_of(solved)
  var checked = 0
  for line in printed_lines(solved) {
    (first, some(rest)) = line.cut(' ') else continue
    is_numbered = first.starts_with("(")
    if not line.has('=') or not (is_numbered or first == "so" or known.has(first)) { continue }
    if line.contains("EI") { continue }  // These only say what C1 and C2 mean.
    equation = if known.has(first) {
      line[..]
    } else {
      rest.trim_prefix("says").trim_prefix("becomes")
    }

    sides = equation.split('=').map(side => evaluate(side, known))
    expect sides.all(side => side == sides[0])
    checked += 1
  }

  expect checked >= 2 * known.size
}

test "the printed brackets and the printed pieces both give the answer's curves" (plan: Plan) {
  solved = solution.solve(beam_of(plan.text())) catch _ { return }
  lines = printed_lines(solved)
  var known = unknowns_of(solved)
  for piece in solved.answer.pieces {
    x = piece.stretch.start.add(fraction(1, 7))
    known["x"] = x
    heading = "From x = {exact(piece.stretch.start)} to {exact(piece.stretch.end)}:"
    at = lines.find(heading) else panic("every piece is printed")
    curves = [piece.load, piece.shear, piece.moment, piece.slope, piece.sag]
    for i, label in ["load =", "shear =", "moment =", "EI slope =", "EI sag ="] {
      expect evaluate(lines[at + 1 + i].cut('=').1 else "", known) == curves[i].at(x)
      formula = lines.first_where(line => line.starts_with(label)) else panic("it's printed")
      scale = whole(if i < 3 { 1 } else { plan.stations[0].stiffness })
      expect evaluate(formula.trim_prefix(label), known) == curves[i].at(x).mul(scale)
    }
  }
}
