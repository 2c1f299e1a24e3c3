// Writes out the peaks of each span and overhang, unless one of them is the whole beam.
import ../beam { Beam }
import ../page { Page }
import ../peak_wording
import ../surveys { SpanSurveys }
import ../wording

pub fn write(edit out: Page, subject: Beam, spans: [SpanSurveys]) {
  if spans.size == 1 { return }
  out.heading("Span by span")
  for each in spans {
    name = wording.span_name(each.span.kind)
    out.paragraph("{name[..1].upper_ascii()}{name[1..]}, {wording.stretch(each.span.stretch)}:")
    out.table(peak_wording.six_peaks(subject, each.surveys))
  }
}
