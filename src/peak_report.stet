// Writes out the greatest bending, shear and sag, and where they are.
import ./answer { Answer }
import ./beam { Beam }
import ./decimal_range
import ./notation { exact }
import ./page { Page }
import ./peaks { Peak, Peaks, Place }
import ./real { Real }
import ./wording { unit }

pub data AllPeaks { shear: Peaks, moment: Peaks, sag: Peaks }

pub fn find(found: Answer) -> AllPeaks {
  AllPeaks {
    shear: peaks.find(found.curve(piece => piece.shear)),
    moment: peaks.find(found.curve(piece => piece.moment)),
    sag: peaks.find(found.curve(piece => piece.sag)),
  }
}

pub fn write(edit out: Page, subject: Beam, found: AllPeaks) {
  (force, moment, length) = (unit(subject, :force), unit(subject, :moment), unit(subject, :length))
  out.heading("Peaks")
  out.table(
    [
      rows("positive shear", found.shear.positive, force),
      rows("negative shear", found.shear.negative, force),
      rows("sagging moment", found.moment.positive, moment),
      rows("hogging moment", found.moment.negative, moment),
      rows("sag", found.sag.positive, length),
      rows("lift", found.sag.negative, length),
    ].flat_map(each => each)
  )
  out.paragraph("A number that's given as a range is irrational, and is sure to lie within it.")
  out.heading("Where bending is greatest")
  greatest = greatest_bending(found.moment)
  if greatest.is_empty() { out.line("The beam doesn't bend.") }
  out.table(greatest.flat_map(((name, peak)) => rows(name, peak, moment)))
}

// Sagging, hogging, or both if they tie.
fn greatest_bending(moment: Peaks) -> List<(Text, Peak)> {
  match (moment.positive, moment.negative) {
    (none, none) => []
    (some(sagging), none) => [("sagging", sagging)]
    (none, some(hogging)) => [("hogging", hogging)]
    (some(sagging), some(hogging)) => match sagging.size.compare(hogging.size) {
      1 => [("sagging", sagging)]
      0 => [("sagging", sagging), ("hogging", hogging)]
      else => [("hogging", hogging)]
    }
  }
}

fn rows(name: Str, found: Peak?, unit_text: Str) -> List<List<Text>> {
  peak = found else return [[name, "none"]]
  var lines: List<List<Text>> = [[name, size_text(peak.size, unit_text)]]
  for i, place in peak.places {
    lines.push(["", "  {if i > 0 { "and " } else { "" }}{place_text(place)}"])
  }

  lines
}

fn size_text(size: Real, unit_text: Str) -> Text {
  match size {
    :exact(number) => wording.worked(number, unit_text)
    :irrational(root) => decimal_range.between(root) + unit_text
  }
}

fn place_text(place: Place) -> Text {
  match place {
    :at(:exact(x)) => "at x = {wording.worked(x, "")}"
    :at(:irrational(x)) => "at x {decimal_range.between(x)}"
    :just_left(x) => "just left of x = {exact(x)}"
    :just_right(x) => "just right of x = {exact(x)}"
    :along(stretch) => "all the way {wording.span(stretch)}"
  }
}
