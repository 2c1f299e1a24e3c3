// The names, units and phrases that the parts of a report share.
import ./beam { Beam, SpanKind, Stretch }
import ./notation
import ./ratio { Ratio }

pub type Quantity = length | force | moment | spread | spring_rate | stiffness | modulus | stress

// Supports are lettered from the left: A to Z, and then AA, AB and so on.
pub fn letter(index: Size) -> Text {
  last = Char(u8(Int('A') + index % 26))
  if index < 26 { "{last}" } else { "{letter(index / 26 - 1)}{last}" }
}

pub table span_name(kind: SpanKind) -> Text {
  :between(left)        => "span {letter(left)} to {letter(left + 1)}"
  :left_overhang        => "overhang left of {letter(0)}"
  :right_overhang(last) => "overhang right of {letter(last)}"
}

// The unit, with a space before it, or nothing if the beam has no units.
pub fn unit(subject: Beam, quantity: Quantity) -> Text {
  beam.Units { force, length } = subject.units else return ""
  match quantity {
    :length => " {length}"
    :force => " {force}"
    :moment => " {force} {length}"
    :spread | :spring_rate => " {force}/{length}"
    :stiffness => " {force} {length}^2"
    :modulus => " {length}^3"
    :stress => " {force}/{length}^2"
  }
}

// A number that the user gave.
pub fn given(subject: Beam, number: Ratio, quantity: Quantity) -> Text {
  notation.exact(number) + unit(subject, quantity)
}

// A number that was worked out, with a rounded form beside it if that's easier to read.
pub fn worked(number: Ratio, unit_text: Str) -> Text {
  text = notation.exact(number) + unit_text
  if notation.about(number) is some(rounded) { "{text} (about {rounded})" } else { text }
}

pub fn stretch(part: Stretch) -> Text {
  "from x = {notation.exact(part.start)} to {notation.exact(part.end)}"
}

// The word for a force's direction, with the space before it. Zero has none.
pub fn direction(number: Ratio, positive: Str, negative: Str) -> Text {
  match number.sign() {
    0 => ""
    1 => " {positive}"
    else => " {negative}"
  }
}

expect [0, 25, 26, 27, 701, 702].map(i => letter(i)) == ["A", "Z", "AA", "AB", "ZZ", "AAA"]
expect worked(ratio.fraction(1, 3), " m") == "1/3 m (about 0.333333)"
expect worked(ratio.fraction(1, 4), "") == "0.25"
