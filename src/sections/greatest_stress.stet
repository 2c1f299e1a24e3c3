// Writes out the greatest bending stress and where it is, if the beam has a modulus.
import ../beam { Beam, Zone }
import ../page { Page }
import ../peak_wording
import ../peaks
import ../piecewise { Segment }
import ../stress
import ../wording { unit }

pub fn write(edit out: Page, subject: Beam, moment: [Segment], moduli: [Zone]) {
  if moduli.is_empty() { return }
  stresses = peaks.survey(stress.curve(moment, moduli))
  out.heading("Greatest bending stress")
  out.table(peak_wording.greatest_rows(stresses, unit(subject, :stress)))
}
