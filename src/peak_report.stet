// Writes out the greatest bending, shear and sag, and where they are, for the beam and each span,
// and the beam's greatest bending stress.
import ./answer { Answer }
import ./beam { Beam, Modulus, Span }
import ./notation { exact }
import ./page { Page }
import ./peaks { Peak, Peaks, Place, Segment, Survey }
import ./solution { Solution }
import ./stress
import ./turning
import ./wording { unit }

pub data Surveys { shear: Survey, moment: Survey, sag: Survey }

pub fn find(found: Answer) -> Surveys {
  Surveys {
    shear: peaks.survey(found.curve(piece => piece.shear)),
    moment: peaks.survey(found.curve(piece => piece.moment)),
    sag: peaks.survey(found.curve(piece => piece.sag)),
  }
}

// The same, for one span or overhang alone.
pub data SpanSurveys { span: Span, surveys: Surveys }

pub fn Surveys.on(self, span: Span) -> SpanSurveys {
  stretch = span.stretch
  surveys = Surveys {
    shear: @shear.part(stretch),
    moment: @moment.part(stretch),
    sag: @sag.part(stretch),
  }

  SpanSurveys { span, surveys }
}

pub fn write(edit out: Page, solved: Solution, found: Surveys) {
  out.heading("Peaks")
  out.table(six_peaks(solved.beam, found))
  out.paragraph("A number that's given as a range is irrational, and is sure to lie within it.")
  write_greatest(edit out, "Where bending is greatest", found.moment, unit(solved.beam, :moment))
}

pub fn write_stress(edit out: Page, subject: Beam, moment: [Segment], moduli: [Modulus]) {
  if moduli.is_empty() { return }
  stresses = peaks.survey(stress.curve(moment, moduli))
  write_greatest(edit out, "Greatest bending stress", stresses, unit(subject, :stress))
}

// `bending` is the moment or the stress.
fn write_greatest(edit out: Page, title: Str, bending: Survey, unit_text: Str) {
  out.heading(title)
  greatest = greatest_bending(bending.peaks)
  if greatest.is_empty() { out.line("The beam doesn't bend.") }
  out.table(greatest.flat_map(((name, peak)) => rows(name, bending.curve, peak, unit_text)))
}

pub fn write_spans(edit out: Page, subject: Beam, spans: [SpanSurveys]) {
  if spans.size == 1 { return }
  out.heading("Span by span")
  for each in spans {
    name = wording.span_name(each.span.kind)
    out.paragraph("{name[..1].upper_ascii()}{name[1..]}, {wording.span(each.span.stretch)}:")
    out.table(six_peaks(subject, each.surveys))
  }
}

fn six_peaks(subject: Beam, found: Surveys) -> List<List<Text>> {
  (force, moment, length) = (unit(subject, :force), unit(subject, :moment), unit(subject, :length))
  Surveys { shear, moment: bending, sag } = found
  [
    rows("positive shear", shear.curve, shear.peaks.positive, force),
    rows("negative shear", shear.curve, shear.peaks.negative, force),
    rows("sagging moment", bending.curve, bending.peaks.positive, moment),
    rows("hogging moment", bending.curve, bending.peaks.negative, moment),
    rows("sag", sag.curve, sag.peaks.positive, length),
    rows("lift", sag.curve, sag.peaks.negative, length),
  ].flat_map(each => each)
}

// Sagging, hogging, or both if they tie.
fn greatest_bending(moment: Peaks) -> List<(Text, Peak)> {
  match (moment.positive, moment.negative) {
    (none, none) => []
    (some(sagging), none) => [("sagging", sagging)]
    (none, some(hogging)) => [("hogging", hogging)]
    (some(sagging), some(hogging)) => match sagging.size.compare(hogging.size) {
      1 => [("sagging", sagging)]
      0 => [("sagging", sagging), ("hogging", hogging)]
      else => [("hogging", hogging)]
    }
  }
}

fn rows(name: Str, curve: [Segment], found: Peak?, unit_text: Str) -> List<List<Text>> {
  peak = found else return [[name, "none"]]
  var lines: List<List<Text>> = [[name, size_text(curve, peak, unit_text)]]
  for i, place in peak.places {
    lines.push(["", "  {if i > 0 { "and " } else { "" }}{place_text(curve, place)}"])
  }

  lines
}

pub fn size_text(curve: [Segment], peak: Peak, unit_text: Str) -> Text {
  if peak.size is :exact(number) { return wording.worked(number, unit_text) }
  :at(:irrational(x)) = peak.places[0] else panic("a curve's value at a fraction is a fraction")
  turning.size(curve, x) + unit_text
}

pub fn place_text(curve: [Segment], place: Place) -> Text {
  match place {
    :at(:exact(x)) => "at x = {wording.worked(x, "")}"
    :at(:irrational(x)) => "at x {turning.place(curve, x)}"
    :just_left(x) => "just left of x = {exact(x)}"
    :just_right(x) => "just right of x = {exact(x)}"
    :along(stretch) => "all the way {wording.span(stretch)}"
  }
}
