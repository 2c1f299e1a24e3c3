// Words the sizes and places of peaks, for the sections of a report that give them.
import ./beam { Beam }
import ./notation { exact }
import ./peaks { Peak, Peaks, Place, Survey }
import ./piecewise { Segment }
import ./surveys { Surveys }
import ./turning
import ./wording { unit }

// The rows for how far the shear, the moment and the sag go each way.
pub fn six_peaks(subject: Beam, found: Surveys) -> List<List<Text>> {
  (force, moment, length) = (unit(subject, :force), unit(subject, :moment), unit(subject, :length))
  Surveys { shear, moment: bending, sag } = found
  [
    rows("positive shear", shear.curve, shear.peaks.positive, force),
    rows("negative shear", shear.curve, shear.peaks.negative, force),
    rows("sagging moment", bending.curve, bending.peaks.positive, moment),
    rows("hogging moment", bending.curve, bending.peaks.negative, moment),
    rows("sag", sag.curve, sag.peaks.positive, length),
    rows("lift", sag.curve, sag.peaks.negative, length),
  ].flat_map(each => each)
}

// The rows for the greater of sagging and hogging. `bending` is the moment or the stress.
pub fn greatest_rows(bending: Survey, unit_text: Str) -> List<List<Text>> {
  sides = greater_sides(bending.peaks)
  if sides.is_empty() { return [["The beam doesn't bend."]] }
  sides.flat_map(((name, peak)) => rows(name, bending.curve, peak, unit_text))
}

// Sagging, hogging, or both if they tie.
fn greater_sides(bending: Peaks) -> List<(Text, Peak)> {
  match (bending.positive, bending.negative) {
    (none, none) => []
    (some(sagging), none) => [("sagging", sagging)]
    (none, some(hogging)) => [("hogging", hogging)]
    (some(sagging), some(hogging)) => match sagging.size.compare(hogging.size) {
      1 => [("sagging", sagging)]
      0 => [("sagging", sagging), ("hogging", hogging)]
      else => [("hogging", hogging)]
    }
  }
}

fn rows(name: Str, curve: [Segment], found: Peak?, unit_text: Str) -> List<List<Text>> {
  peak = found else return [[name, "none"]]
  var lines: List<List<Text>> = [[name, size_text(curve, peak, unit_text)]]
  for i, place in peak.places {
    lines.push(["", "  {if i > 0 { "and " } else { "" }}{place_text(curve, place)}"])
  }

  lines
}

pub fn size_text(curve: [Segment], peak: Peak, unit_text: Str) -> Text {
  if peak.size is :exact(number) { return wording.worked(number, unit_text) }
  :at(:irrational(x)) = peak.places[0] else panic("a curve's value at a fraction is a fraction")
  turning.size(curve, x) + unit_text
}

pub fn place_text(curve: [Segment], place: Place) -> Text {
  match place {
    :at(:exact(x)) => "at x = {wording.worked(x, "")}"
    :at(:irrational(x)) => "at x {turning.place(curve, x)}"
    :just_left(x) => "just left of x = {exact(x)}"
    :just_right(x) => "just right of x = {exact(x)}"
    :along(stretch) => "all the way {wording.stretch(stretch)}"
  }
}
