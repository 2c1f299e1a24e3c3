// Writes out the greatest bending, shear and sag, and where they are, for the beam and each span,
// and the beam's greatest bending stress.
import ./beam { Beam, Modulus }
import ./page { Page }
import ./peak_wording
import ./peaks { Segment }
import ./solution { Solution }
import ./stress
import ./surveys { SpanSurveys, Surveys }
import ./wording { unit }

pub fn write(edit out: Page, solved: Solution, found: Surveys) {
  out.heading("Peaks")
  out.table(peak_wording.six_peaks(solved.beam, found))
  out.paragraph("A number that's given as a range is irrational, and is sure to lie within it.")
  out.heading("Where bending is greatest")
  out.table(peak_wording.greatest(found.moment, unit(solved.beam, :moment)))
}

pub fn write_stress(edit out: Page, subject: Beam, moment: [Segment], moduli: [Modulus]) {
  if moduli.is_empty() { return }
  stresses = peaks.survey(stress.curve(moment, moduli))
  out.heading("Greatest bending stress")
  out.table(peak_wording.greatest(stresses, unit(subject, :stress)))
}

pub fn write_spans(edit out: Page, subject: Beam, spans: [SpanSurveys]) {
  if spans.size == 1 { return }
  out.heading("Span by span")
  for each in spans {
    name = wording.span_name(each.span.kind)
    out.paragraph("{name[..1].upper_ascii()}{name[1..]}, {wording.span(each.span.stretch)}:")
    out.table(peak_wording.six_peaks(subject, each.surveys))
  }
}
