// Writes out the greatest bending, shear and sag, and where they are.
import ./answer { Answer }
import ./notation { exact }
import ./page { Page }
import ./peaks { Peak, Peaks, Place, Segment, Survey }
import ./solution { Solution }
import ./turning
import ./wording { unit }

pub data Surveys { shear: Survey, moment: Survey, sag: Survey }

pub fn find(found: Answer) -> Surveys {
  Surveys {
    shear: peaks.survey(found.curve(piece => piece.shear)),
    moment: peaks.survey(found.curve(piece => piece.moment)),
    sag: peaks.survey(found.curve(piece => piece.sag)),
  }
}

pub fn write(edit out: Page, solved: Solution, found: Surveys) {
  subject = solved.beam
  (force, moment, length) = (unit(subject, :force), unit(subject, :moment), unit(subject, :length))
  Surveys { shear, moment: bending, sag } = found
  out.heading("Peaks")
  out.table(
    [
      rows("positive shear", shear.curve, shear.peaks.positive, force),
      rows("negative shear", shear.curve, shear.peaks.negative, force),
      rows("sagging moment", bending.curve, bending.peaks.positive, moment),
      rows("hogging moment", bending.curve, bending.peaks.negative, moment),
      rows("sag", sag.curve, sag.peaks.positive, length),
      rows("lift", sag.curve, sag.peaks.negative, length),
    ].flat_map(each => each)
  )
  out.paragraph("A number that's given as a range is irrational, and is sure to lie within it.")
  out.heading("Where bending is greatest")
  greatest = greatest_bending(bending.peaks)
  if greatest.is_empty() { out.line("The beam doesn't bend.") }
  out.table(greatest.flat_map(((name, peak)) => rows(name, bending.curve, peak, moment)))
}

// Sagging, hogging, or both if they tie.
fn greatest_bending(moment: Peaks) -> List<(Text, Peak)> {
  match (moment.positive, moment.negative) {
    (none, none) => []
    (some(sagging), none) => [("sagging", sagging)]
    (none, some(hogging)) => [("hogging", hogging)]
    (some(sagging), some(hogging)) => match sagging.size.compare(hogging.size) {
      1 => [("sagging", sagging)]
      0 => [("sagging", sagging), ("hogging", hogging)]
      else => [("hogging", hogging)]
    }
  }
}

fn rows(name: Str, curve: [Segment], found: Peak?, unit_text: Str) -> List<List<Text>> {
  peak = found else return [[name, "none"]]
  var lines: List<List<Text>> = [[name, size_text(curve, peak, unit_text)]]
  for i, place in peak.places {
    lines.push(["", "  {if i > 0 { "and " } else { "" }}{place_text(curve, place)}"])
  }

  lines
}

fn size_text(curve: [Segment], peak: Peak, unit_text: Str) -> Text {
  if peak.size is :exact(number) { return wording.worked(number, unit_text) }
  :at(:irrational(x)) = peak.places[0] else panic("a curve's value at a fraction is a fraction")
  turning.size(curve, x) + unit_text
}

fn place_text(curve: [Segment], place: Place) -> Text {
  match place {
    :at(:exact(x)) => "at x = {wording.worked(x, "")}"
    :at(:irrational(x)) => "at x {turning.place(curve, x)}"
    :just_left(x) => "just left of x = {exact(x)}"
    :just_right(x) => "just right of x = {exact(x)}"
    :along(stretch) => "all the way {wording.span(stretch)}"
  }
}
