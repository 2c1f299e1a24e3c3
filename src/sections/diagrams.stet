// Writes out the sketch of the beam, with its shear, moment and sag lined up below it.
import ../chart { Row }
import ../page { Page }
import ../sketch
import ../solution { Solution }
import ../surveys { Surveys }
import ../wording { Quantity }

type Diagram { title: Text, quantity: Quantity, rows: List<Row> }

pub fn write(edit out: Page, solved: Solution, found: Surveys) {
  subject = solved.beam
  shear = chart.shaded(found.shear)
  moment = chart.shaded(found.moment)
  sag = chart.hanging(found.sag)
  diagrams = [
    Diagram { title: "Shear", quantity: :force, rows: shear },
    Diagram { title: "Bending moment (sagging above the line)", quantity: :moment, rows: moment },
    Diagram { title: "Sag (downward)", quantity: :length, rows: sag },
  ]
  margin = (shear + moment + sag).map(row => row.label.size).max() else panic("there's an axis")
  indent = " ".repeat(margin + 2)
  out.heading("Diagrams")
  for line in sketch.draw(subject) { out.line(indent + line) }
  out.gap()
  out.line(indent + sketch.key)
  for diagram in diagrams {
    unit = wording.unit(subject, diagram.quantity)
    out.paragraph(if unit.is_empty() { diagram.title } else { "{diagram.title}, in{unit}" })
    for row in diagram.rows { out.line("{row.label.pad_start(margin)} |{row.picture}") }
    for line in sketch.letters(subject) { out.line(indent + line) }
  }
}
