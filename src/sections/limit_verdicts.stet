// Writes out whether each span and overhang, and so the beam, keeps within the sag limit.
import ../beam { Beam }
import ../notation
import ../page { Page }
import ../peak_wording
import ../ratio
import ../sag_limit { Limit }
import ../surveys { SpanSurveys }
import ../wording { worked }

pub fn write(edit out: Page, subject: Beam, spans: [SpanSurveys], limit: Limit) {
  claim out.text.starts_with((old out).text)

  length = wording.unit(subject, :length)
  var rows = List<List<Text>>(), all_pass = true
  for each in spans {
    sag = each.surveys.sag
    verdict = sag_limit.judge(each.span, sag.peaks, limit)
    moved = match verdict.furthest {
      some(peak) => peak_wording.size_text(sag.curve, peak, length)
      none => worked(ratio.zero(), length)
    }

    rows.push([wording.span_name(each.span.kind), outcome(verdict.passes)])
    rows.push(["", "  moves {moved}"])
    rows.push(["", "  may move {worked(verdict.allowed, length)}"])
    if not verdict.passes { all_pass = false }
  }

  out.heading("Sag limit of 1 in {notation.exact(limit.one_in)}")
  out.table(rows)
  out.paragraph("The beam {outcome(all_pass)}.")
}

fn outcome(passes: Bool) -> Str {
  if passes { "passes" } else { "fails" }
}
