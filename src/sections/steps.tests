// Reads the printed working back as algebra, and follows it as an apprentice would.
import ../beam { Beam }
import ../poly { Poly }
import ../ratio { whole }
import ../reading { Reader, exact_number, section }
import ../samples { Plan, beam_of }
import ../solution

fn printed(solved: Solution) -> Text {
  var out = Page()
  write(edit out, solved)
  out.text
}

// The formulas and equations, each on one line.
fn formulas(text: [Text]) -> List<Text> {
  var lines = List<Text>()
  for line in text {
    if line.starts_with("      ") {
      lines[lines.size - 1].add(line)
    } else if line.starts_with("  ") or line.starts_with("From x = ") {
      lines.push(line.trim())
    }
  }

  lines
}

// The polynomial that multiplies each unknown, if it isn't 0. What multiplies none is under "".
type Algebra { parts: Map<Text, Poly> = Map() }

fn plain(curve: Poly) -> Algebra {
  var sum = Algebra {}
  sum.add("", curve)
  sum
}

fn Algebra.add(edit self, unknown: Str, more: Poly) {
  total = if @parts.get(unknown) is some(before) { before.add(more) } else { more }
  if total.is_zero() { _ = @parts.swap_remove(unknown) } else { @parts[unknown] = total }
}

fn Algebra.at(self, x: Ratio) -> Algebra {
  var sum = Algebra {}
  for unknown, curve in @parts { sum.add(unknown, poly.constant(curve.at(x))) }
  sum
}

fn Algebra.given(self, known: Map<Text, Algebra>) -> Algebra {
  var sum = Algebra {}
  for unknown, curve in @parts {
    if known.get(unknown) is some(formula) {
      for other, multiple in formula.parts { sum.add(other, multiple.mul(curve)) }
    } else {
      sum.add(unknown, curve)
    }
  }

  sum
}

fn Algebra.unknown_count(self) -> Int { @parts.count((unknown, _) => unknown != "") }

fn raised(start: Ratio, power: Str) -> Poly {
  poly.shifted_power(start, power.to_int() else panic("a power was expected"))
}

fn factor_of(word: Str, from: Ratio) -> Poly {
  if word == "x" { return raised(whole(0), "1") }
  if word.strip_prefix("x^") is some(power) { return raised(whole(0), power) }
  if word.trim_prefix("<").cut_text(">^") is (start, some(power)) {
    is_on = exact_number(start).is_at_most(from)
    return if is_on { raised(exact_number(start), power) } else { poly.zero() }
  }

  poly.constant(exact_number(word.trim_prefix("(").trim_suffix(")")))
}

// What an expression means just right of `from`.
fn algebra(expression: Str, from: Ratio = whole(0)) -> Algebra {
  var sum = Algebra {}
  for term in expression.replace("<x - ", "<").replace(" - ", " + -").split_text(" + ") {
    var unknown = "", product = poly.constant(whole(1))
    if term.trim().starts_with("-") { product = product.neg() }
    for word in term.trim().trim_prefix("-").words() {
      if word[0] is 'A'..='Z' {
        expect unknown == ""
        unknown = word
      } else {
        product = product.mul(factor_of(word, from))
      }
    }

    sum.add(unknown, product)
  }

  sum
}

// The formula of step 2 that has this label.
fn integral(text: Str, label: Str) -> Text {
  formulas(section(text, "Step 2")).filter_map(line => line.strip_prefix("{label} =")).first()
    else panic("it's printed")
}

fn unknowns_of(solved: Solution) -> Map<Text, Algebra> {
  var known = Map<Text, Algebra>()
  for unknown, value in solved.substitution.values {
    known[name(solved, unknown)] = plain(poly.constant(value))
  }

  known
}

test "every equation that's printed is true of the answer" (plan: Plan) {
  solved = solution.solve(beam_of(plan.text())) catch _ { return }
  known = unknowns_of(solved)
  text = printed(solved)
  var checked = 0
  for line in formulas(section(text, "Step 3") + section(text, "Step 4")) {
    (first, some(rest)) = line.cut(' ') else panic("an equation has several words")
    equation = if known.has(first) {
      line[..]
    } else {
      rest.trim_prefix("says").trim_prefix("becomes")
    }

    sides = equation.split('=').map(side => algebra(side).given(known))
    expect sides.size >= 2 and sides.all(side => side == sides[0])
    checked += 1
  }

  expect checked >= 2 * known.size
}

test "the printed brackets and the printed pieces both give the answer's curves" (plan: Plan) {
  solved = solution.solve(beam_of(plan.text())) catch _ { return }
  known = unknowns_of(solved)
  text = printed(solved)
  stiffness = whole(plan.stations[0].stiffness)
  expect section(text, "Step 2").join(" ").contains(" EI is {plan.stations[0].stiffness}. ")
  lines = formulas(section(text, "Step 5"))
  expect lines.size == 6 * plan.last
  for at, piece in solved.answer.pieces {
    start = piece.stretch.start
    expect lines[6 * at] == "From x = {exact(start)} to {exact(piece.stretch.end)}:"
    curves = [piece.load, piece.shear, piece.moment, piece.slope, piece.sag]
    for i, label in ["load", "shear", "moment", "slope", "sag"] {
      (left, some(right)) = lines[6 * at + 1 + i].cut('=') else panic("it's an equation")
      expect left.trim() == label and algebra(right) == plain(curves[i])
      formula = integral(text, if i < 3 { label } else { "EI {label}" })
      expected = if i < 3 { curves[i] } else { curves[i].scaled(stiffness) }
      expect algebra(formula, start).given(known) == plain(expected)

      // No bracket switches on inside the stretch.
      for rest in formula.split_text("<x - ").list()[1..] {
        expect not piece.stretch.has_inside(exact_number(rest.cut('>').0))
      }
    }

    if plan.last > 1 {
      scale = stiffness.div(whole(plan.stations[at].stiffness))
      var row = Reader([formulas(section(text, "Step 2"))[3 + at]])
      expect row.stretch() == piece.stretch and row.skips("scale") and row.number() == scale
      expect algebra(integral(text, "scaled moment"), start).given(known)
        == plain(piece.moment.scaled(scale))
    }
  }
}

// Why a condition holds, and what the formulas of step 2 make of it.
fn condition(text: Str, why: Str, label: Str, place: Str, x: Ratio) -> (Text, Algebra) {
  ("{why}, so {label} = 0 {place} x = {exact(x)}.", algebra(integral(text, label), x).at(x))
}

fn conditions_for(subject: Beam, text: Str) -> List<(Text, Algebra)> {
  var all: List<(Text, Algebra)> = [
    condition(text, "The forces balance", "shear", "just past", subject.length),
    condition(text, "The turning effects balance", "moment", "just past", subject.length),
  ]
  for i, hinge in subject.hinges {
    all.push(condition(text, "Hinge {i + 1} turns freely", "moment", "at", hinge))
  }

  for i, support in subject.supports {
    (called, x) = (letter(i), support.at)
    var no_sag = condition(text, "Support {called} doesn't give", "EI sag", "at", x)
    if support.kind is :spring(rate) {
      no_sag.0 =
        "Spring {called} gives, so EI sag - EI R_{called} / {exact(rate)} = 0 at x = {exact(x)}."
      no_sag.1.add("R_{called}", poly.constant(subject.stiffnesses[0].value.div(rate).neg()))
    }

    all.push(no_sag)
    if support.kind is :fixed {
      all.push(condition(text, "Support {called} doesn't turn", "EI slope", "at", x))
    }
  }

  all
}

// Reads an expression that's said to equal 0.
fn equation(edit text: Reader) -> Algebra {
  var expression = ""
  while not text.skips("=") { expression.add(" {text.word()}") }
  text.says("0")
  algebra(expression)
}

test "each condition is what step 2's formula gives, where its sentence says" (plan: Plan) {
  solved = solution.solve(beam_of(plan.text())) catch _ { return }
  text = printed(solved)
  var step = Reader(section(text, "Step 3"))
  for i, (sentence, expected) in conditions_for(solved.beam, text) {
    step.says("{sentence} ({i + 1})")
    expect equation(edit step) == expected
  }

  expect step.is_done()
}

test "a spring's stiffness is in parentheses if it's a fraction, since it divides" {
  solved = solution.solve(beam_of("length 1; fixed at 0; spring 10/3 at 1"))
  expect printed(solved).contains("EI sag - EI R_B / (10/3) = 0 at x = 1.")
}

// Carries out step 4 on the conditions, and returns the value that it finds for each unknown.
fn follow_substitutions(conditions: [Algebra], lines: [Text]) -> Map<Text, Algebra> {
  var waiting = Map<Text, (Algebra, Bool)>(), found = Map<Text, Algebra>(), next = 0
  for i, sum in conditions { waiting["({i + 1})"] = (sum, false) }
  while not waiting.is_empty() {
    var line = Reader([lines[next]])
    next += 1
    (sum, has_changed) = waiting.swap_remove(line.word()) else panic("it's used only once")
    line.says(if has_changed { "becomes" } else { "says" })
    expect equation(edit line) == sum and line.is_done()
    expect waiting.all((_, other) => other.0.unknown_count() >= sum.unknown_count())

    // A line such as "C2 = 0" needs no rearranging.
    var unknown = sum.parts.keys()[0], formula = Algebra {}
    if lines.get(next) is some(after) and after.starts_with("so ") {
      (left, some(right)) = after.trim_prefix("so ").cut('=') else panic("it's an equation")
      unknown = left.trim()
      formula = algebra(right)
      next += 1
    }

    rearranged = Map.of_pairs([(unknown, formula)])
    expect not formula.parts.has(unknown) and sum.given(rearranged) == Algebra {}
    for number in waiting.keys() {
      other = waiting[number].0
      if other.parts.has(unknown) { waiting[number] = (other.given(rearranged), true) }
    }

    found[unknown] = formula
  }

  // Working back up only ever uses values that are known by then.
  for line in lines[next..] {
    [unknown, formula, value] = line.split_text(" = ").list() else panic("it has three sides")
    expect algebra(formula) == found[unknown] and algebra(formula).given(found) == algebra(value)
    found[unknown] = algebra(value)
  }

  found
}

// What each unknown is said to stand for, and how large that is in the answer.
fn meanings_for(solved: Solution) -> List<(Text, Text, Ratio)> {
  (subject, pieces) = (solved.beam, solved.answer.pieces)
  stiffness = subject.stiffnesses[0].value
  var all = List<(Text, Text, Ratio)>()
  for i, reaction in solved.answer.reactions {
    all.push(("R_{letter(i)}", "the upward force from support {letter(i)}", reaction.force))
    if subject.supports[i].kind is :fixed {
      all.push(("M_{letter(i)}", "the clockwise moment from support {letter(i)}", reaction.moment))
    }
  }

  for i, hinge in subject.hinges {
    after = pieces.find_where(piece => piece.stretch.start == hinge) else panic("it starts one")
    jump = pieces[after].slope.sub(pieces[after - 1].slope).at(hinge)
    all.push(("H{i + 1}", "EI times the jump in slope at hinge {i + 1}", jump.mul(stiffness)))
  }

  for (unknown, what, curve) in [("C1", "slope", pieces[0].slope), ("C2", "sag", pieces[0].sag)] {
    meaning = "a constant of integration: EI times the {what} at x = 0"
    all.push((unknown, meaning, curve.at(whole(0)).mul(stiffness)))
  }

  all
}

test "each substitution follows from those before it, and they end at the answer" (plan: Plan) {
  solved = solution.solve(beam_of(plan.text())) catch _ { return }
  text = printed(solved)
  conditions = conditions_for(solved.beam, text).map(each => each.1)
  found = follow_substitutions(conditions, formulas(section(text, "Step 4")))
  var names = Reader(section(text, "Step 1"))
  for (unknown, meaning, value) in meanings_for(solved) {
    names.says("{unknown} {meaning}")
    expect found[unknown] == plain(poly.constant(value))
  }

  expect names.is_done()
}
