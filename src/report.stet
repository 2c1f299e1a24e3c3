// Puts the sections of a report in order. Each is written by its own module in sections/.
import ./beam { Zone }
import ./beam_file { Questions }
import ./page { Page }
import ./sections/beam_peaks
import ./sections/chosen_places
import ./sections/diagrams
import ./sections/greatest_bending
import ./sections/greatest_stress
import ./sections/limit_verdicts
import ./sections/sign_changes
import ./sections/span_by_span
import ./sections/steps
import ./sections/support_forces
import ./sections/the_beam
import ./solution { Solution }
import ./surveys { SpanSurveys, Surveys }

pub fn write(
  solved: Solution,
  moduli: [Zone] = [],
  asked: Questions = Questions {},
  shows_working: Bool = true,
) -> Text {
  // Whatever is asked only adds to the end of the report.
  claim result.starts_with(without_questions(solved, moduli, shows_working).0.text)

  (page, spans) = without_questions(solved, moduli, shows_working)
  var out = page
  chosen_places.write(edit out, solved, asked.places)
  if asked.limit is some(limit) { limit_verdicts.write(edit out, solved.beam, spans, limit) }
  out.text
}

// Also returns each span's peaks, since they're costly to find again.
fn without_questions(
  solved: Solution,
  moduli: [Zone],
  shows_working: Bool,
) -> (Page, List<SpanSurveys>) {
  var out = Page()
  the_beam.write(edit out, solved.beam, moduli)
  surveys = Surveys.of(solved.answer)
  if shows_working {
    steps.write(edit out, solved)
    diagrams.write(edit out, solved, surveys)
  }

  support_forces.write(edit out, solved)
  beam_peaks.write(edit out, solved.beam, surveys)
  greatest_bending.write(edit out, solved.beam, surveys.moment)
  greatest_stress.write(edit out, solved.beam, surveys.moment.curve, moduli)
  spans = solved.beam.spans().map(span => surveys.on(span))
  span_by_span.write(edit out, solved.beam, spans)
  sign_changes.write(edit out, solved.answer)
  (out, spans)
}
