// Writes out the greatest bending moment, whether it's sagging or hogging, and where it is.
import ../beam { Beam }
import ../page { Page }
import ../peak_wording
import ../peaks { Survey }
import ../wording { unit }

pub fn write(edit out: Page, subject: Beam, moment: Survey) {
  out.heading("Where bending is greatest")
  out.table(peak_wording.greatest_rows(moment, unit(subject, :moment)))
}
