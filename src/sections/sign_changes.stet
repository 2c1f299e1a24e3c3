// Writes out where the bending moment changes sign.
import ../answer { Answer }
import ../notation { exact }
import ../page { Page }
import ../peak_wording
import ../signs

pub fn write(edit out: Page, found: Answer) {
  out.heading("Where bending changes sign")
  changes = signs.changes(found.curve(piece => piece.moment))
  if changes.is_empty() { out.line("Nowhere.") }

  // The slope is level just where the moment is 0, so these places are written as its peaks are.
  slope = found.curve(piece => piece.slope)
  out.table(changes.map(change => {
    way = if change.to_positive { "hogging to sagging" } else { "sagging to hogging" }
    place = match change.passage {
      :through(x) => peak_wording.place_text(slope, :at(x))
      :along(stretch) => peak_wording.place_text(slope, :along(stretch))
      :jump(x) => "in a jump at x = {exact(x)}"
    }

    [Text(way), place]
  }))
}
