// Reads the printed support forces back, and compares them with the stiffness method's.
import ../ratio { fraction, whole }
import ../reading { Reader, section, ten_to }
import ../report
import ../samples { Exponent, Plan, answers_to, beam_of, letters }
import ../stiffness_method

test "the printed support forces are the stiffness method's" (
  plan: Plan,
  exponent: Exponent,
  has_units: Bool,
) {
  outcomes = stiffness_method.outcomes(plan) else return
  (units, force, moment) = if has_units { ("units kN m", "kN", "kN m") } else { ("", "", "") }
  printed = report.write(solution.solve(beam_of("{units}; {plan.text(exponent)}")))
  var text = Reader(section(printed, "Support forces"))
  var pulling = List<Str>()
  var count = 0, total_up = whole(0), total_anticlockwise = whole(0)
  for i, outcome in outcomes {
    holder = plan.stations[i].holder
    if holder is :nothing { continue }
    x = fraction(plan.thirds_at(i), 3)
    text.says("{letters[count]} at x =")
    expect text.number() == x
    up = text.directed(text.size(force), "up", "down")
    expect up == outcome.force_up.mul(ten_to(exponent))
    var clockwise = whole(0)
    if holder is :fixed {
      text.says("and a moment of")
      clockwise = text.directed(text.size(moment), "clockwise", "anticlockwise")
    }

    expect clockwise == outcome.clockwise.mul(ten_to(exponent))
    if holder is not :fixed and outcome.force_up.is_below(whole(0)) { pulling.push(letters[count]) }
    count += 1
    total_up = total_up.add(up)
    total_anticlockwise = total_anticlockwise.add(up.mul(x)).sub(clockwise)
  }

  for letter in pulling {
    text.says("Support {letter} pulls down. These answers hold only if the beam is fastened to it.")
  }

  text.says("Check by plain statics, with turning effects taken about the left end:")
  for (label, total, unit) in [
    ("loads, down", total_up, force),
    ("supports, up", total_up, force),
    ("loads, clockwise", total_anticlockwise, moment),
    ("supports, anticlockwise", total_anticlockwise, moment),
  ] {
    text.says(label)
    expect text.number() == total
    text.says(unit)
  }

  expect text.is_done()
}

fn warned_of(lines: Str) -> List<Text> {
  printed = answers_to(lines) else panic("it's stable")
  warnings = printed.lines().filter(line => line.contains(" pulls down."))
  warnings.map(line => Text(line.cut_text(" pulls").0))
}

// The two loads balance about B, so A carries nothing.
test "the least pull is warned of, but not a force of 0 or the least push" {
  held = each("pin at 0", "roller at 0", "spring 5 at 0")
  seesaw = "length 6; {held}; pin at 4; point 1 at 2; point 1 at 6"
  expect warned_of("{seesaw}; point -1e-99 at 0") == ["Support A"]
  expect warned_of(seesaw) == []
  expect warned_of("{seesaw}; point 1e-99 at 0") == []
}

expect warned_of("length 4; fixed at 0; point -1 at 4") == []
