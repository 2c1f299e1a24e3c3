// Writes out a solved beam: the question, the working and the answers.
import ./answer { Reaction }
import ./audit
import ./beam { Beam, Load, Modulus, Support }
import ./beam_file { Questions }
import ./diagrams
import ./limit_report
import ./notation { exact }
import ./page { Page }
import ./peak_report
import ./place_report
import ./sign_report
import ./solution { Solution }
import ./steps
import ./surveys { SpanSurveys, Surveys }
import ./wording { direction, given, unit, worked }

pub fn write(
  solved: Solution,
  moduli: [Modulus] = [],
  asked: Questions = Questions {},
  shows_working: Bool = true,
) -> Text {
  // Whatever is asked only adds to the end of the report.
  claim result.starts_with(without_questions(solved, moduli, shows_working).0.text)

  (page, spans) = without_questions(solved, moduli, shows_working)
  var out = page
  place_report.write(edit out, solved, asked.places)
  if asked.limit is some(limit) { limit_report.write(edit out, solved.beam, spans, limit) }
  out.text
}

// Also returns each span's peaks, since they're costly to find again.
fn without_questions(
  solved: Solution,
  moduli: [Modulus],
  shows_working: Bool,
) -> (Page, List<SpanSurveys>) {
  var out = Page()
  write_beam(edit out, solved.beam, moduli)
  surveys = Surveys.of(solved.answer)
  if shows_working {
    steps.write(edit out, solved)
    diagrams.write(edit out, solved, surveys)
  }

  write_forces(edit out, solved)
  peak_report.write(edit out, solved, surveys)
  peak_report.write_stress(edit out, solved.beam, surveys.moment.curve, moduli)
  spans = solved.beam.spans().map(span => surveys.on(span))
  peak_report.write_spans(edit out, solved.beam, spans)
  sign_report.write(edit out, solved.answer)
  (out, spans)
}

fn write_beam(edit out: Page, subject: Beam, moduli: [Modulus]) {
  out.heading("The beam")
  var rows: List<List<Text>> = [["length", given(subject, subject.length, :length)]]
  for section in subject.sections {
    stiffness = given(subject, section.stiffness, :stiffness)
    rows.push(["stiffness", "{stiffness} {wording.span(section.stretch)}"])
  }

  for modulus in moduli {
    size = given(subject, modulus.size, :modulus)
    rows.push(["modulus", "{size} {wording.span(modulus.stretch)}"])
  }

  for i, support in subject.supports {
    kind = match support.kind {
      :pin => "pin"
      :roller => "roller"
      :fixed => "fixed"
      :spring(rate) => "spring of {given(subject, rate, :spread)}"
    }

    rows.push(["support {wording.letter(i)}", "{kind} at x = {exact(support.at)}"])
  }

  for i, hinge in subject.hinges { rows.push(["hinge {i + 1}", "at x = {exact(hinge)}"]) }
  for load in subject.loads { rows.push(load_row(subject, load)) }
  out.table(rows)
  out.paragraph(
    "x runs from the left end. Loads and sag count as positive downward, support forces upward, "
      + "and couples clockwise. A positive bending moment is sagging (it stretches the underside), "
      + "and a negative one is hogging."
  )
}

fn load_row(subject: Beam, load: Load) -> List<Text> {
  match load {
    :point(point) => {
      size = given(subject, point.size.abs(), :force) + direction(point.size, "down", "up")
      ["point load", "{size} at x = {exact(point.at)}"]
    }
    :couple(couple) => {
      way = direction(couple.size, "clockwise", "anticlockwise")
      ["couple", "{given(subject, couple.size.abs(), :moment)}{way} at x = {exact(couple.at)}"]
    }
    :spread(spread) => {
      first = if spread.first == spread.last { "" } else { "{exact(spread.first)} to " }
      [
        "spread load",
        "{first}{given(subject, spread.last, :spread)} {wording.span(spread.stretch)}",
      ]
    }
  }
}

fn write_forces(edit out: Page, solved: Solution) {
  subject = solved.beam
  (force_unit, moment_unit) = (unit(subject, :force), unit(subject, :moment))
  out.heading("Support forces")
  var rows = List<List<Text>>()
  for i, reaction in solved.answer.reactions {
    support = subject.supports[i]
    force = worked(reaction.force.abs(), force_unit) + direction(reaction.force, "up", "down")
    rows.push(["{wording.letter(i)} at x = {exact(support.at)}", force])
    if support.kind is :fixed {
      way = direction(reaction.moment, "clockwise", "anticlockwise")
      rows.push(["", "and a moment of {worked(reaction.moment.abs(), moment_unit)}{way}"])
    }
  }

  out.table(rows)
  out.sentences(pulling_down(subject.supports, solved.answer.reactions).map(i => warning(i)))
  sums = audit.totals(subject, solved.answer.reactions)
  out.paragraph("Check by plain statics, with turning effects taken about the left end:")
  out.table([
    ["loads, down", exact(sums.load_down) + force_unit],
    ["supports, up", exact(sums.support_up) + force_unit],
    ["loads, clockwise", exact(sums.load_clockwise) + moment_unit],
    ["supports, anticlockwise", exact(sums.support_anticlockwise) + moment_unit],
  ])
}

// The supports that the beam would lift off if it only rested on them, from the left.
fn pulling_down(supports: [Support], reactions: [Reaction]) -> List<Size> {
  require supports.size == reactions.size
  claim every i in 0..supports.size {
    result.has(i)
      == (supports[i].kind is :pin | :roller | :spring(_) and reactions[i].force.top() < 0)
  }

  var found = List<Size>()
  for i, support in supports {
    if support.kind is not :fixed and reactions[i].force.sign() < 0 { found.push(i) }
  }

  found
}

fn warning(index: Size) -> Text {
  "Support {wording.letter(index)} pulls down. "
    + "These answers hold only if the beam is fastened to it."
}
