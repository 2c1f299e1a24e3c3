// Writes out how far the shear, the moment and the sag go each way on the whole beam, and where.
import ../beam { Beam }
import ../page { Page }
import ../peak_wording
import ../surveys { Surveys }

pub fn write(edit out: Page, subject: Beam, found: Surveys) {
  out.heading("Peaks")
  out.table(peak_wording.six_peaks(subject, found))
  out.paragraph("A number that's given as a range is irrational, and is sure to lie within it.")
}
