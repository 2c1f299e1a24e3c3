// Reads the printed beam back, and compares it with what was described.
import ../beam { Lump, Spread, Support, SupportKind, Zone }
import ../ratio { Ratio }
import ../reading { Reader, section }
import ../samples { Moduli, Plan, beam_of, description_of, letters }

fn measure(edit text: Reader, unit: Str) -> Ratio {
  number = text.number()
  text.says(unit)
  number
}

fn position(edit text: Reader) -> Ratio {
  text.says("at x =")
  text.number()
}

fn support_kind(edit text: Reader) -> SupportKind {
  if text.skips("pin") { return :pin }
  if text.skips("roller") { return :roller }
  if text.skips("fixed") { return :fixed }
  text.says("spring of")
  :spring(measure(edit text, "kN/m"))
}

fn printed_load(edit text: Reader) -> Load {
  if text.skips("couple") {
    size = text.directed(measure(edit text, "kN m"), "clockwise", "anticlockwise")
    return :couple(Lump { size, at: position(edit text) })
  }

  if text.skips("point") {
    text.says("load")
    size = text.directed(measure(edit text, "kN"), "down", "up")
    return :point(Lump { size, at: position(edit text) })
  }

  text.says("spread load")
  first = text.number()
  last = if text.skips("to") { text.number() } else { first }
  text.says("kN/m")
  :spread(Spread { first, last, stretch: text.stretch() })
}

test "the beam that's printed is the one that was described" (plan: Plan, drawn: Moduli?) {
  subject = beam_of("units kN m; {plan.text()}")
  modulus_lines = drawn.map(each => each.text(subject.length)) else ""
  moduli = description_of("{plan.text()}; {modulus_lines}").moduli
  var out = Page()
  write(edit out, subject, moduli)
  var text = Reader(section(out.text, "The beam"))
  text.says("length")
  expect measure(edit text, "m") == subject.length
  for each in subject.stiffnesses {
    text.says("stiffness")
    expect Zone { value: measure(edit text, "kN m^2"), stretch: text.stretch() } == each
  }

  for each in moduli {
    text.says("modulus")
    expect Zone { value: measure(edit text, "m^3"), stretch: text.stretch() } == each
  }

  for i, support in subject.supports {
    text.says("support {letters[i]}")
    expect Support { kind: support_kind(edit text), at: position(edit text) } == support
  }

  for i, hinge in subject.hinges {
    text.says("hinge {i + 1}")
    expect position(edit text) == hinge
  }

  for load in subject.loads { expect printed_load(edit text) == load }
  text.says("x runs from the left end.")
}
