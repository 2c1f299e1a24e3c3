import ./peak_model
import ./read_back { check_greatest, check_peak }
import ./reading { Reader, section }
import ./report
import ./samples { Exponent, Pairing, Plan, beam_of, named_spans, section_of, words_of }
import ./solution

// The moment peaks at L/sqrt(3) with wL^2/(9 sqrt(3)), and the sag at 0.519330 L with 0.006522
// wL^4/EI.
test "a triangle of load peaks at irrational places" {
  lines = "units N m; length 1; pin at 0; roller at 1; spread 0 to 1 from 0 to 1"
  expect section_of(lines, "Peaks").join("\n") == """
      positive shear  1/6 N (about 0.166667)
                        at x = 0
      negative shear  1/3 N (about 0.333333)
                        at x = 1
      sagging moment  between 0.0641500 and 0.0641501 N m
                        at x between 0.577350 and 0.577351
      hogging moment  none
      sag             between 0.00652218 and 0.00652219 m
                        at x between 0.519329 and 0.519330
      lift            none

    A number that's given as a range is irrational, and is sure to lie within it.

    """
  expect section_of(lines, "Where bending is greatest").join("\n") == """
      sagging  between 0.0641500 and 0.0641501 N m
                 at x between 0.577350 and 0.577351

    """
}

fn greatest(lines: Str) -> Text { words_of(lines, "Where bending is greatest") }

expect greatest("length 4; fixed at 0") == "The beam doesn't bend."
expect greatest("length 4; fixed at 0; couple 3 at 2") == "hogging 3 all the way from x = 0 to 2"
expect greatest("length 4; pin at 0; pin at 4; couple 8 at 1") == "sagging 6 just right of x = 1"
expect greatest("length 4; pin at 0; pin at 4; couple 8 at 3") == "hogging 6 just left of x = 3"

expect greatest("length 4; fixed at 0; fixed at 4; point 2 at 2")
  == "sagging 1 at x = 2 hogging 1 at x = 0 and at x = 4"

// Reads the sections on peaks from the whole report, and compares every word with the model.
fn check_report(subject: Beam) {
  solved = solution.solve(subject) catch _ { return }
  printed = report.write(solved)
  (force, moment, length) = if subject.units is none { ("", "", "") } else { ("kN", "kN m", "m") }
  shears = solved.answer.curve(piece => piece.shear)
  moments = solved.answer.curve(piece => piece.moment)
  sags = solved.answer.curve(piece => piece.sag)
  (sagging, hogging) = (peak_model.top(moments), peak_model.bottom(moments))
  var text = Reader(section(printed, "Peaks"))
  check_peak(edit text, "positive shear", peak_model.top(shears), force)
  check_peak(edit text, "negative shear", peak_model.bottom(shears), force)
  check_peak(edit text, "sagging moment", sagging, moment)
  check_peak(edit text, "hogging moment", hogging, moment)
  check_peak(edit text, "sag", peak_model.top(sags), length)
  check_peak(edit text, "lift", peak_model.bottom(sags), length)
  text.says("A number that's given as a range is irrational, and is sure to lie within it.")
  expect text.is_done()

  check_greatest(section(printed, "Where bending is greatest"), sagging, hogging, moment)

  text = Reader(section(printed, "Span by span").map(line => line.trim_suffix(":")))
  spans = named_spans(subject)
  for (name, stretch) in spans {
    if spans.size == 1 { break }
    text.says("{name.replace("span", "Span").replace("overhang", "Overhang")},")
    expect text.stretch() == stretch
    for (above, below, curve, units) in [
      ("positive shear", "negative shear", shears, force),
      ("sagging moment", "hogging moment", moments, moment),
      ("sag", "lift", sags, length),
    ] {
      check_peak(edit text, above, peak_model.top_within(curve, stretch), units)
      check_peak(edit text, below, peak_model.bottom_within(curve, stretch), units)
    }
  }

  expect text.is_done()
}

test "the printed peaks are the model's, however large or small" (plan: Plan, exponent: Exponent) {
  check_report(beam_of("units kN m; {plan.text(exponent)}"))
}

test "the printed peaks name every tie" (plan: Plan, pairing: Pairing) {
  check_report(plan.paired(pairing))
}

test "sagging and hogging can tie at irrational places" {
  lines = "length 2; pin at 0; pin at 2; spread -1 to 1 from 0 to 2"
  expect greatest(lines)
    == "sagging between 0.0641500 and 0.0641501 "
      + "at x between 1.577350 and 1.577351 "
      + "hogging between 0.0641500 and 0.0641501 at x between 0.422649 and 0.422650"
  check_report(beam_of(lines))
}
