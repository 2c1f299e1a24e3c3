// Writes out the beam as it was read, and which ways count as positive.
import ../beam { Beam, Load, Zone }
import ../notation { exact }
import ../page { Page }
import ../wording { Quantity, direction, given }

pub fn write(edit out: Page, subject: Beam, moduli: [Zone]) {
  out.heading("The beam")
  var rows: List<List<Text>> = [["length", given(subject, subject.length, :length)]]
  for zone in subject.stiffnesses { rows.push(zone_row(subject, zone, :stiffness)) }
  for zone in moduli { rows.push(zone_row(subject, zone, :modulus)) }
  for i, support in subject.supports {
    kind = match support.kind {
      :pin => "pin"
      :roller => "roller"
      :fixed => "fixed"
      :spring(rate) => "spring of {given(subject, rate, :spring_rate)}"
    }

    rows.push(["support {wording.letter(i)}", "{kind} at x = {exact(support.at)}"])
  }

  for i, hinge in subject.hinges { rows.push(["hinge {i + 1}", "at x = {exact(hinge)}"]) }
  for load in subject.loads { rows.push(load_row(subject, load)) }
  out.table(rows)
  out.paragraph(
    "x runs from the left end. Loads and sag count as positive downward, support forces upward, "
      + "and couples clockwise. A positive bending moment is sagging (it stretches the underside), "
      + "and a negative one is hogging."
  )
}

fn zone_row(subject: Beam, zone: Zone, quantity: Quantity) -> List<Text> {
  [Text(quantity.name), "{given(subject, zone.value, quantity)} {wording.stretch(zone.stretch)}"]
}

fn load_row(subject: Beam, load: Load) -> List<Text> {
  match load {
    :point(point) => {
      size = given(subject, point.size.abs(), :force) + direction(point.size, "down", "up")
      ["point load", "{size} at x = {exact(point.at)}"]
    }
    :couple(couple) => {
      way = direction(couple.size, "clockwise", "anticlockwise")
      ["couple", "{given(subject, couple.size.abs(), :moment)}{way} at x = {exact(couple.at)}"]
    }
    :spread(spread) => {
      first = if spread.first == spread.last { "" } else { "{exact(spread.first)} to " }
      [
        "spread load",
        "{first}{given(subject, spread.last, :spread)} {wording.stretch(spread.stretch)}",
      ]
    }
  }
}
