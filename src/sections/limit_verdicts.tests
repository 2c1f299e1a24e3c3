import ../peak_model { Number }
import ../piecewise { Segment }
import ../ratio { Ratio, fraction, whole }
import ../read_back { check_size }
import ../reading { Reader, section, ten_to }
import ../samples { Exponent, Plan, answers_to, beam_of, named_spans, words_of }
import ../solution

fn judged(lines: Str) -> Text { words_of(lines, "Sag limit") }

expect judged("length 4; fixed at 0") == ""

expect judged("units N m; length 4; fixed at 0; limit 8")
  == "overhang right of A passes moves 0 m may move 1 m The beam passes."

test "a span may move right up to its limit, down or up, and no further" {
  beam = "length 6; pin at 0; pin at 6; point {each(1, -1)} at 3"
  expect judged("{beam}; limit 4/3") == "span A to B passes moves 4.5 may move 4.5 The beam passes."
  expect judged("{beam}; limit 4.{"0".repeat(60)}1/3").ends_with("The beam fails.")
}

test "a spring's give counts, even if the beam doesn't bend" {
  expect judged("length 4; pin at 0; spring 2 at 4; point 3 at 4; limit 4")
    == "span A to B fails moves 1.5 may move 1 The beam fails."
}

test "a hinge doesn't make an overhang" {
  arm = "fixed at 0; point 3 at 1; limit 4"
  expect judged("length 1; {arm}")
    == "overhang right of A fails moves 1 may move 0.5 The beam fails."
  expect judged("length 6; {arm}; hinge at 1; roller at 6")
    == "span A to B passes moves 1 may move 1.5 The beam passes."
}

test "one span that fails is enough, wherever it is" {
  expect judged("length 3; fixed at 1; point 9 at 0; limit 2")
    == "overhang left of A fails moves 3 may move 1 "
      + "overhang right of A passes moves 0 may move 2 The beam fails."
}

// The greater of the sag and the lift, by the model.
fn movement(curve: [Segment], stretch: beam.Stretch) -> Number {
  var most = Number.exactly(whole(0))
  for found in [peak_model.top_within(curve, stretch), peak_model.bottom_within(curve, stretch)] {
    if found is some(top) and most.value().is_below(top.size.value()) { most = top.size }
  }

  most
}

fn reach(name: Str, stretch: beam.Stretch) -> Ratio {
  stretch.length().mul(whole(if name.starts_with("overhang") { 2 } else { 1 }))
}

type Hair = Int where -1 <= it <= 1

test "the printed verdicts are the model's, however close they are" (
  plan: Plan,
  exponent: Exponent,
  which: u8,
  hair: Hair,
) {
  check_verdicts(plan, exponent, which, hair)
}

// The limit is set so that one span is right at it, or to either side of it in the 40th place.
fn check_verdicts(plan: Plan, exponent: Exponent, which: u8, hair: Hair) {
  lines = "units kN m; {plan.text(exponent)}"
  solved = solution.solve(beam_of(lines)) catch _ { return }
  sag = solved.answer.curve(piece => piece.sag)
  spans = named_spans(solved.beam)
  moves = spans.map(((_, stretch)) => movement(sag, stretch))
  chosen = Int(which) % spans.size
  target = match moves[chosen] {
    :exactly(size) => size
    :near(size) => ratio.from_integer(size.floor_at(60)).mul(ten_to(-60))
  }

  var limit = whole(360)
  if not target.is_zero() { limit = reach(spans[chosen].0, spans[chosen].1).div(target) }
  limit = limit.mul(whole(1).add(ten_to(-40).mul(whole(hair))))

  // If the span moves too far for any limit, it's tried under light loads, and under these with the
  // loosest of limits.
  if limit.is_at_most(whole(1)) {
    check_verdicts(plan, -9, which, hair)
    limit = whole(1).add(ten_to(-40))
  }

  printed = answers_to("{lines}; limit {limit.numerator}/{limit.denominator}") else ""
  var text = Reader(section(printed, "Sag limit of 1 in ")), has_failed = false
  for i, (name, stretch) in spans {
    allowed = reach(name, stretch).div(limit)
    passes = moves[i].value().is_at_most(allowed)
    has_failed = has_failed or not passes
    text.says("{name} {if passes { "passes" } else { "fails" }} moves")
    check_size(edit text, moves[i], "m")
    text.says("may move")
    expect text.size("m") == allowed

    // Whatever the peaks are, no place on a span that passes is found to move too far.
    for segment in sag.filter(each => passes and stretch.covers(each.stretch)) {
      for step in 0..=16 {
        x = segment.stretch.start.add(segment.stretch.length().mul(fraction(step, 16)))
        expect segment.formula.at(x).abs().is_at_most(allowed)
      }
    }
  }

  text.says(if has_failed { "The beam fails." } else { "The beam passes." })
  expect text.is_done()
}
