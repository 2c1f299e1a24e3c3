// Writes out the shear, moment, slope and sag at each place that was asked for.
import ../notation { exact }
import ../page { Page }
import ../piecewise { Value }
import ../ratio { Ratio }
import ../solution { Solution }
import ../wording { unit, worked }

pub fn write(edit out: Page, solved: Solution, places: [Ratio]) {
  claim out.text.starts_with((old out).text)

  if places.is_empty() { return }
  curves = [
    ("shear", solved.answer.curve(piece => piece.shear), unit(solved.beam, :force)),
    ("moment", solved.answer.curve(piece => piece.moment), unit(solved.beam, :moment)),
    ("slope", solved.answer.curve(piece => piece.slope), Text("")),
    ("sag", solved.answer.curve(piece => piece.sag), unit(solved.beam, :length)),
  ]
  out.heading("At chosen places")
  for x in places {
    out.paragraph("At x = {exact(x)}:")
    out.table(
      curves.flat_map(
        ((name, curve, unit_text)) => rows(name, piecewise.value_at(curve, x), unit_text)
      )
    )
  }
}

fn rows(name: Str, value: Value, unit_text: Str) -> List<List<Text>> {
  match value {
    :single(number) => [[name, worked(number, unit_text)]]
    :jump(left, right) => [
      [name, "{worked(left, unit_text)} just left"],
      ["", "{worked(right, unit_text)} just right"],
    ]
  }
}
