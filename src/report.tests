// Reads the printed beam and its support forces back, and compares them with what was asked and
// with the stiffness method.
import ./beam { Lump, Section, Spread, Stretch, Support, SupportKind, Units }
import ./ratio { Ratio, fraction, whole }
import ./reading { Reader, section, ten_to }
import ./samples { Exponent, Moduli, Plan, answers_to, beam_of, description_of }
import ./solution
import ./stiffness_method

const letters: [Str] = ["A", "B", "C", "D", "E"]

test "the printed support forces are the stiffness method's" (
  plan: Plan,
  exponent: Exponent,
  has_units: Bool,
) {
  outcomes = stiffness_method.outcomes(plan) else return
  (units, force, moment) = if has_units { ("units kN m", "kN", "kN m") } else { ("", "", "") }
  report = write(solution.solve(beam_of("{units}; {plan.text(exponent)}")))
  var text = Reader(section(report, "Support forces"))
  var pulling = List<Str>()
  var count = 0, total_up = whole(0), total_anticlockwise = whole(0)
  for i, outcome in outcomes {
    holder = plan.stations[i].holder
    if holder is :nothing { continue }
    x = fraction(plan.thirds_at(i), 3)
    text.says("{letters[count]} at x =")
    expect text.number() == x
    up = text.directed(text.size(force), "up", "down")
    expect up == outcome.force_up.mul(ten_to(exponent))
    var clockwise = whole(0)
    if holder is :fixed {
      text.says("and a moment of")
      clockwise = text.directed(text.size(moment), "clockwise", "anticlockwise")
    }

    expect clockwise == outcome.clockwise.mul(ten_to(exponent))
    if holder is not :fixed and outcome.force_up.is_below(whole(0)) { pulling.push(letters[count]) }
    count += 1
    total_up = total_up.add(up)
    total_anticlockwise = total_anticlockwise.add(up.mul(x)).sub(clockwise)
  }

  for letter in pulling {
    text.says("Support {letter} pulls down. These answers hold only if the beam is fastened to it.")
  }

  text.says("Check by plain statics, with turning effects taken about the left end:")
  for (label, total, unit) in [
    ("loads, down", total_up, force),
    ("supports, up", total_up, force),
    ("loads, clockwise", total_anticlockwise, moment),
    ("supports, anticlockwise", total_anticlockwise, moment),
  ] {
    text.says(label)
    expect text.number() == total
    text.says(unit)
  }

  expect text.is_done()
}

fn warned_of(lines: Str) -> List<Text> {
  printed = answers_to(lines) else panic("it's stable")
  warnings = printed.lines().filter(line => line.contains(" pulls down."))
  warnings.map(line => Text(line.cut_text(" pulls").0))
}

// The two loads balance about B, so A carries nothing.
test "the least pull is warned of, but not a force of 0 or the least push" {
  held = each("pin at 0", "roller at 0", "spring 5 at 0")
  seesaw = "length 6; {held}; pin at 4; point 1 at 2; point 1 at 6"
  expect warned_of("{seesaw}; point -1e-99 at 0") == ["Support A"]
  expect warned_of(seesaw) == []
  expect warned_of("{seesaw}; point 1e-99 at 0") == []
}

expect warned_of("length 4; fixed at 0; point -1 at 4") == []

fn measure(edit text: Reader, unit: Str) -> Ratio {
  number = text.number()
  text.says(unit)
  number
}

fn position(edit text: Reader) -> Ratio {
  text.says("at x =")
  text.number()
}

fn support_kind(edit text: Reader) -> SupportKind {
  if text.skips("pin") { return :pin }
  if text.skips("roller") { return :roller }
  if text.skips("fixed") { return :fixed }
  text.says("spring of")
  :spring(measure(edit text, "kN/m"))
}

fn printed_load(edit text: Reader) -> Load {
  if text.skips("couple") {
    size = text.directed(measure(edit text, "kN m"), "clockwise", "anticlockwise")
    return :couple(Lump { size, at: position(edit text) })
  }

  if text.skips("point") {
    text.says("load")
    size = text.directed(measure(edit text, "kN"), "down", "up")
    return :point(Lump { size, at: position(edit text) })
  }

  text.says("spread load")
  first = text.number()
  last = if text.skips("to") { text.number() } else { first }
  text.says("kN/m")
  :spread(Spread { first, last, stretch: text.stretch() })
}

test "the beam that's printed is the one that was described" (plan: Plan, drawn: Moduli?) {
  subject = beam_of("units kN m; {plan.text()}")
  modulus_lines = drawn.map(each => each.text(subject.length)) else ""
  moduli = description_of("{plan.text()}; {modulus_lines}").moduli
  var out = Page()
  write_beam(edit out, subject, moduli)
  var text = Reader(section(out.text, "The beam"))
  text.says("length")
  expect measure(edit text, "m") == subject.length
  for each in subject.sections {
    text.says("stiffness")
    expect Section { stiffness: measure(edit text, "kN m^2"), stretch: text.stretch() } == each
  }

  for each in moduli {
    text.says("modulus")
    expect Modulus { size: measure(edit text, "m^3"), stretch: text.stretch() } == each
  }

  for i, support in subject.supports {
    text.says("support {letters[i]}")
    expect Support { kind: support_kind(edit text), at: position(edit text) } == support
  }

  for i, hinge in subject.hinges {
    text.says("hinge {i + 1}")
    expect position(edit text) == hinge
  }

  for load in subject.loads { expect printed_load(edit text) == load }
  text.says("x runs from the left end.")
}
