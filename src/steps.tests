// Reads the printed working back as algebra, and follows it as an apprentice would.
import ./poly { Poly }
import ./ratio { whole }
import ./reading { Reader, exact_number, section }
import ./samples { Plan, beam_of }
import ./solution

fn printed(solved: Solution) -> Text {
  var out = Page()
  write(edit out, solved)
  out.text
}

// The formulas and equations, each on one line.
fn formulas(text: [Text]) -> List<Text> {
  var lines = List<Text>()
  for line in text {
    if line.starts_with("      ") {
      lines[lines.size - 1].add(line)
    } else if line.starts_with("  ") or line.starts_with("From x = ") {
      lines.push(line.trim())
    }
  }

  lines
}

// The polynomial that multiplies each unknown, if it isn't 0. What multiplies none is under "".
type Algebra { parts: Map<Text, Poly> = Map() }

fn plain(curve: Poly) -> Algebra {
  var sum = Algebra {}
  sum.add("", curve)
  sum
}

fn Algebra.add(edit self, unknown: Str, more: Poly) {
  total = if @parts.get(unknown) is some(before) { before.add(more) } else { more }
  if total.is_zero() { _ = @parts.swap_remove(unknown) } else { @parts[unknown] = total }
}

fn Algebra.at(self, x: Ratio) -> Algebra {
  var sum = Algebra {}
  for unknown, curve in @parts { sum.add(unknown, poly.constant(curve.at(x))) }
  sum
}

fn Algebra.given(self, known: Map<Text, Algebra>) -> Algebra {
  var sum = Algebra {}
  for unknown, curve in @parts {
    if known.get(unknown) is some(formula) {
      for other, multiple in formula.parts { sum.add(other, multiple.mul(curve)) }
    } else {
      sum.add(unknown, curve)
    }
  }

  sum
}

fn Algebra.unknown_count(self) -> Int { @parts.count((unknown, _) => unknown != "") }

fn raised(start: Ratio, power: Str) -> Poly {
  poly.shifted_power(start, power.to_int() else panic("a power was expected"))
}

fn factor_of(word: Str, from: Ratio) -> Poly {
  if word == "x" { return raised(whole(0), "1") }
  if word.strip_prefix("x^") is some(power) { return raised(whole(0), power) }
  if word.trim_prefix("<").cut_text(">^") is (start, some(power)) {
    is_on = exact_number(start).is_at_most(from)
    return if is_on { raised(exact_number(start), power) } else { poly.zero() }
  }

  poly.constant(exact_number(word.trim_prefix("(").trim_suffix(")")))
}

// What an expression means just right of `from`.
fn algebra(expression: Str, from: Ratio = whole(0)) -> Algebra {
  var sum = Algebra {}
  for term in expression.replace("<x - ", "<").replace(" - ", " + -").split_text(" + ") {
    var unknown = "", product = poly.constant(whole(1))
    if term.trim().starts_with("-") { product = product.neg() }
    for word in term.trim().trim_prefix("-").words() {
      if word[0] is 'A'..='Z' {
        expect unknown == ""
        unknown = word
      } else {
        product = product.mul(factor_of(word, from))
      }
    }

    sum.add(unknown, product)
  }

  sum
}

// The formula of step 2 that has this label.
fn integral(text: Str, label: Str) -> Text {
  formulas(section(text, "Step 2")).filter_map(line => line.strip_prefix("{label} =")).first()
    else panic("it's printed")
}

fn unknowns_of(solved: Solution) -> Map<Text, Algebra> {
  var known = Map<Text, Algebra>()
  for unknown, value in solved.solved.values {
    known[name(solved, unknown)] = plain(poly.constant(value))
  }

  known
}

test "every equation that's printed is true of the answer" (plan: Plan) {
  solved = solution.solve(beam_of(plan.text())) catch _ { return }
  known = unknowns_of(solved)
  text = printed(solved)
  var checked = 0
  for line in formulas(section(text, "Step 3") + section(text, "Step 4")) {
    (first, some(rest)) = line.cut(' ') else panic("an equation has several words")
    equation = if known.has(first) {
      line[..]
    } else {
      rest.trim_prefix("says").trim_prefix("becomes")
    }

    sides = equation.split('=').map(side => algebra(side).given(known))
    expect sides.size >= 2 and sides.all(side => side == sides[0])
    checked += 1
  }

  expect checked >= 2 * known.size
}

test "the printed brackets and the printed pieces both give the answer's curves" (plan: Plan) {
  solved = solution.solve(beam_of(plan.text())) catch _ { return }
  known = unknowns_of(solved)
  text = printed(solved)
  stiffness = whole(plan.stations[0].stiffness)
  expect section(text, "Step 2").join(" ").contains(" EI is {plan.stations[0].stiffness}. ")
  lines = formulas(section(text, "Step 5"))
  expect lines.size == 6 * plan.last
  for at, piece in solved.answer.pieces {
    start = piece.stretch.start
    expect lines[6 * at] == "From x = {exact(start)} to {exact(piece.stretch.end)}:"
    curves = [piece.load, piece.shear, piece.moment, piece.slope, piece.sag]
    for i, label in ["load", "shear", "moment", "slope", "sag"] {
      (left, some(right)) = lines[6 * at + 1 + i].cut('=') else panic("it's an equation")
      expect left.trim() == label and algebra(right) == plain(curves[i])
      formula = integral(text, if i < 3 { label } else { "EI {label}" })
      expected = if i < 3 { curves[i] } else { curves[i].scaled(stiffness) }
      expect algebra(formula, start).given(known) == plain(expected)

      // No bracket switches on inside the stretch.
      for rest in formula.split_text("<x - ").list()[1..] {
        expect not piece.stretch.has_inside(exact_number(rest.cut('>').0))
      }
    }

    if plan.last > 1 {
      scale = stiffness.div(whole(plan.stations[at].stiffness))
      var row = Reader([formulas(section(text, "Step 2"))[3 + at]])
      expect row.stretch() == piece.stretch and row.skips("scale") and row.number() == scale
      expect algebra(integral(text, "scaled moment"), start).given(known)
        == plain(piece.moment.scaled(scale))
    }
  }
}
