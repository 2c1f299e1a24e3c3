// Checks that a report's words for a size, a place or a peak say what a model found. Like the
// reader and the models, it shares nothing with the code that writes them.
import ./peak_model { Number, Spot, Top, is_close }
import ./ratio { Ratio }
import ./reading { Reader }

// A fraction has to be printed exactly, and an irrational number as a range that holds it.
pub fn check_size(edit text: Reader, expected: Number, unit_text: Str) {
  match expected {
    :exactly(value) => expect text.size(unit_text) == value
    :near(value) => {
      text.range_around(value)
      text.says(unit_text)
    }
  }
}

pub fn check_spot(edit text: Reader, expected: Spot) {
  match expected {
    :at(x) => {
      text.says(if x is :exactly(_) { "at x =" } else { "at x" })
      check_size(edit text, x, "")
    }
    :just_left(x) | :just_right(x) => {
      text.says(if expected is :just_left(_) { "just left of x =" } else { "just right of x =" })
      expect text.number() == x
    }
    :along(stretch) => {
      text.says("all the way")
      expect text.stretch() == stretch
    }
  }
}

pub fn check_peak(edit text: Reader, name: Str, expected: Top?, unit_text: Str) {
  text.says(name)
  top = expected else return text.says("none")
  check_size(edit text, top.size, unit_text)
  for i, spot in top.spots {
    if i > 0 { text.says("and") }
    check_spot(edit text, spot)
  }
}

fn height(top: Top?) -> Ratio {
  if top is some(found) { found.size.value() } else { ratio.zero() }
}

// A whole section that names the greater of sagging and hogging, or both if they tie.
pub fn check_greatest(lines: [Text], sagging: Top?, hogging: Top?, unit_text: Str) {
  var text = Reader(lines)
  most = ratio.higher(height(sagging), height(hogging))
  if most.is_zero() { text.says("The beam doesn't bend.") }
  for (name, top) in [("sagging", sagging), ("hogging", hogging)] {
    if top is not none and is_close(height(top), most) {
      check_peak(edit text, name, top, unit_text)
    }
  }

  expect text.is_done()
}
