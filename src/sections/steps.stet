// Writes out the working, from the very formulas and steps that gave the answer.
import ../brackets { Formula, Term }
import ../linear { Sum, Unknown }
import ../macaulay { Reason }
import ../notation { exact }
import ../page { Page }
import ../poly
import ../ratio { Ratio }
import ../solution { Solution }
import ../wording { letter }

pub fn write(edit out: Page, solved: Solution) {
  write_unknowns(edit out, solved)
  write_integrals(edit out, solved)
  write_conditions(edit out, solved)
  write_substitutions(edit out, solved)
  write_pieces(edit out, solved)
}

fn write_unknowns(edit out: Page, solved: Solution) {
  out.heading("Step 1. Name the unknowns")
  out.table(List.filled_by(solved.working.unknowns.size, unknown => {
    meaning = match solved.working.unknowns[unknown] {
      :force(i) => "the upward force from support {letter(i)}"
      :moment(i) => "the clockwise moment from support {letter(i)}"
      :kink(i) => "EI times the jump in slope at hinge {i + 1}"
      :slope_constant => "a constant of integration: EI times the slope at x = 0"
      :sag_constant => "a constant of integration: EI times the sag at x = 0"
    }

    [name(solved, unknown), meaning]
  }))
}

fn write_integrals(edit out: Page, solved: Solution) {
  working = solved.working
  out.heading("Step 2. Integrate from load to sag")
  out.paragraph(
    "A bracket switches on part way along: <x - a>^n is 0 left of a, and (x - a)^n from a onward, "
      + "so <x - a>^0 is a step from 0 to 1. To integrate one, raise its power by 1 and divide by "
      + "the new power. One that would be 0 on the whole beam is left out."
  )
  out.paragraph("Write the spread loads. Where one stops early, cancel it with an opposite one.")
  out.formula("load =", formula_parts(solved, working.load))
  out.paragraph(
    "Integrate, and change the sign. Add a step for each support force, and take one off for each point load."
  )
  out.formula("shear =", formula_parts(solved, working.shear))
  out.paragraph("Integrate. Add a step for each couple and each fixed support's moment.")
  out.formula("moment =", formula_parts(solved, working.moment))
  if solved.beam.stiffnesses.size > 1 {
    out.paragraph(
      "The stiffness varies, so let EI be the left end's, {exact(working.stiffness)}, and scale "
        + "the moment on each stretch by EI over that stretch's own stiffness. Where the scale "
        + "changes, add the change times the moment, rewritten in brackets that start there."
    )
    out.table(solved.beam.stiffnesses.map(zone => {
      [wording.stretch(zone.stretch), "scale {exact(working.stiffness.div(zone.value))}"]
    }))

    out.gap()
    out.formula("scaled moment =", formula_parts(solved, working.bending))
  }

  hinges = if solved.beam.hinges.is_empty() { "" } else { " Add a step for each hinge." }
  out.paragraph("Integrate, change the sign and add C1.{hinges} EI is {exact(working.stiffness)}.")
  out.formula("EI slope =", formula_parts(solved, working.slope))
  out.paragraph("Integrate, and add C2.")
  out.formula("EI sag =", formula_parts(solved, working.sag))
}

fn write_conditions(edit out: Page, solved: Solution) {
  out.heading("Step 3. Write one condition for each unknown")
  for i, condition in solved.working.conditions {
    out.paragraph(explain(solved, condition.reason))
    out.formula("({i + 1})", equation_parts(solved, condition.equation))
  }
}

fn explain(solved: Solution, reason: Reason) -> Text {
  subject = solved.beam
  match reason {
    :forces_balance => "The forces balance, so shear = 0 just past x = {exact(subject.length)}."
    :moments_balance =>
      "The turning effects balance, so moment = 0 just past x = {exact(subject.length)}."
    :hinge_is_free(i) =>
      "Hinge {i + 1} turns freely, so moment = 0 at x = {exact(subject.hinges[i])}."
    :no_sag(i) =>
      "Support {letter(i)} doesn't give, so EI sag = 0 at x = {exact(subject.supports[i].at)}."
    :no_slope(i) =>
      "Support {letter(i)} doesn't turn, so EI slope = 0 at x = {exact(subject.supports[i].at)}."
    :spring_gives(i) => {
      :spring(rate) = subject.supports[i].kind else panic("only a spring gives")
      "Spring {letter(i)} gives, so EI sag - EI R_{letter(i)} / {notation.factor(rate)} = 0 "
        + "at x = {exact(subject.supports[i].at)}."
    }
  }
}

fn write_substitutions(edit out: Page, solved: Solution) {
  out.heading("Step 4. Solve for the unknowns")
  out.paragraph(
    "Take the condition with the fewest unknowns left. Rearrange it for one of them, put that "
      + "into the other conditions, and repeat."
  )
  steps = solved.substitution.steps
  for step in steps {
    is_unchanged = step.reduced == solved.working.conditions[step.equation].equation
    lead = "({step.equation + 1}) {if is_unchanged { "says" } else { "becomes" }}"
    out.gap()
    (unknown, equation) = (name(solved, step.unknown), equation_parts(solved, step.reduced))
    out.formula(lead, equation)
    if equation != [unknown, "= 0"] {
      out.formula("  so {unknown} =", sum_parts(solved, step.formula))
    }
  }

  pending = steps.filter(step => not step.formula.multiples.is_empty())
  if not pending.is_empty() {
    out.paragraph("Now work back up, putting in the values you know.")
  }

  for step in reverse pending {
    value = exact(solved.substitution.values[step.unknown])
    out.formula("{name(solved, step.unknown)} =", sum_parts(solved, step.formula) + ["= {value}"])
  }
}

fn write_pieces(edit out: Page, solved: Solution) {
  out.heading("Step 5. Put the values in, one stretch at a time")
  out.paragraph("Multiply out the brackets that are switched on, and divide slope and sag by EI.")
  for piece in solved.answer.pieces {
    out.paragraph("From x = {exact(piece.stretch.start)} to {exact(piece.stretch.end)}:")
    out.formula("load   =", piece.load.written())
    out.formula("shear  =", piece.shear.written())
    out.formula("moment =", piece.moment.written())
    out.formula("slope  =", piece.slope.written())
    out.formula("sag    =", piece.sag.written())
  }
}

fn name(solved: Solution, unknown: Unknown) -> Text {
  match solved.working.unknowns[unknown] {
    :force(i) => "R_{letter(i)}"
    :moment(i) => "M_{letter(i)}"
    :kink(i) => "H{i + 1}"
    :slope_constant => "C1"
    :sag_constant => "C2"
  }
}

fn formula_parts(solved: Solution, formula: Formula) -> List<Text> {
  notation.signed_parts(formula.terms.map(term => {
    unknown = if term.unknown is some(which) { name(solved, which) } else { "" }
    (term.factor, Text("{unknown} {bracket(term)}".trim()))
  }))
}

// A bracket that starts at the left end is always on, so it's just a power of x.
fn bracket(term: Term) -> Text {
  if term.start.is_zero() { return poly.power_of_x(term.power) }
  "<x - {exact(term.start)}>^{term.power}"
}

fn sum_parts(solved: Solution, sum: Sum) -> List<Text> {
  var parts: List<(Ratio, Text)> =
    sum.unknowns().map(each => (sum.multiples[each], name(solved, each)))
  parts.push((sum.constant, ""))
  notation.signed_parts(parts)
}

fn equation_parts(solved: Solution, sum: Sum) -> List<Text> { sum_parts(solved, sum) + ["= 0"] }
