import ./beam { Beam }
import ./peak_model { Number, Spot, is_close }
import ./ratio { fraction, whole }
import ./reading { ten_to }
import ./sample_curves { end_to_end, upside_down }
import ./samples { Pairing, Plan, beam_of }
import ./solution

fn find(curve: [Segment]) -> Peaks { survey(curve).peaks }

fn moments(lines: Str) -> Peaks {
  find(solution.solve(beam_of(lines)).answer.curve(piece => piece.moment))
}

fn sags(lines: Str) -> Peaks {
  find(solution.solve(beam_of(lines)).answer.curve(piece => piece.sag))
}

fn peak(size: Ratio, places: [Place]) -> Peak { Peak { size: :exact(size), places } }
fn at(x: Int) -> Place { :at(:exact(whole(x))) }

test "a propped cantilever peaks at 9wL^2/128, and wL^2/8 at the wall" {
  expect moments("length 8; fixed at 0; roller at 8; spread 1 from 0 to 8")
    == Peaks { positive: peak(fraction(9, 2), [at(5)]), negative: peak(whole(8), [at(0)]) }
}

test "a level peak is one stretch, even across a place where nothing changes" {
  expect moments("length 9; pin at 0; pin at 9; point 2 at 3; point 0 at 4; point 2 at 6")
    == Peaks {
      positive: peak(whole(6), [:along(Stretch { start: whole(3), end: whole(6) })]),
      negative: none,
    }
}

test "a couple has a peak on each side" {
  expect moments("length 4; pin at 0; pin at 4; couple 8 at 1") == Peaks {
    positive: peak(whole(6), [:just_right(whole(1))]),
    negative: peak(whole(2), [:just_left(whole(1))]),
  }
}

test "a peak at a point load is named once, and both ends are named" {
  expect moments("length 4; fixed at 0; fixed at 4; point 2 at 2")
    == Peaks { positive: peak(whole(1), [at(2)]), negative: peak(whole(1), [at(0), at(4)]) }
}

test "two spans alike tie at irrational places, until one has the least bit more load" {
  two_spans = "length 2; pin at 0; pin at 1; pin at 2; spread 1 from 0 to 2"
  expect sags(two_spans).positive?.places is some([:at(:irrational(_)), :at(:irrational(_))])
  tipped = sags("{two_spans}; point 1e-60 at 1.5").positive?.places
  expect tipped is some([:at(x)]) and x.compare(:exact(whole(1))) == 1
}

expect moments("length 4; fixed at 0") == Peaks { positive: none, negative: none }

fn names(place: Place, x: Ratio) -> Bool {
  match place {
    :at(named) => named == :exact(x)
    :just_left(named) | :just_right(named) => named == x
    :along(stretch) => stretch.has(x)
  }
}

// Whether the segment comes within a billionth of `size`, relatively, at this place.
fn reaches(segment: Segment, place: Place, size: Bounds) -> Bool {
  x = match place {
    :at(named) => named.bounds(fraction(1, 1 << 60)).low
    :just_left(named) | :just_right(named) => named
    :along(stretch) => stretch.start.midway_to(stretch.end)
  }

  if place is :just_left(_) and x == segment.stretch.start { return false }
  if place is :just_right(_) and x == segment.stretch.end { return false }
  miss = segment.formula.at(x).sub(size.low).abs()
  segment.stretch.has(x) and miss.is_at_most(size.high.mul(fraction(1, 1_000_000_000)))
}

fn check_peak(curve: [Segment], found: Peak?) {
  Peak { size, places } = (found else peak(whole(0), []))
  near = size.bounds(fraction(1, 1 << 60))
  if found is not none { expect near.low.sign() > 0 and not places.is_empty() }
  for place in places { expect curve.any(segment => reaches(segment, place, near)) }
  for segment in curve {
    for step in 0..=16 {
      x = segment.stretch.start.add(segment.stretch.length().mul(fraction(step, 16)))
      value = segment.formula.at(x)
      expect value.is_at_most(near.high)
      if found is not none and size == :exact(value) { expect places.any(place => names(place, x)) }
    }
  }
}

test "a peak is reached where it's said to be, and nowhere else ties or beats it" (
  plan: Plan,
  which: u8,
) {
  solved = solution.solve(beam_of(plan.text())) catch _ { return }
  curve = solved.answer.curve(piece => [piece.shear, piece.moment, piece.sag][which % 3])
  found = find(curve)
  check_peak(curve, found.positive)
  check_peak(upside_down(curve), found.negative)
}

fn is_same_number(found: Real, expected: Number) -> Bool {
  match (found, expected) {
    (:exact(number), :exactly(value)) => number == value
    (:irrational(range), :near(value)) => {
      narrow = found.bounds(value.mul(ten_to(-100)))
      range.low.is_below(value) and value.is_below(range.high) and is_close(narrow.low, value)
    }
    else => false
  }
}

fn is_same_place(found: Place, expected: Spot) -> Bool {
  match (found, expected) {
    (:at(x), :at(number)) => is_same_number(x, number)
    (:just_left(x), :just_left(y)) | (:just_right(x), :just_right(y)) => x == y
    (:along(stretch), :along(other)) => stretch == other
    else => false
  }
}

fn check_with_model(curve: [Segment]) {
  found = find(curve)
  for (side, expected) in [
    (found.positive, peak_model.top(curve)),
    (found.negative, peak_model.bottom(curve)),
  ] {
    expect (side is none) == (expected is none)
    (some(highest), some(top)) = (side, expected) else continue
    expect is_same_number(highest.size, top.size)
    expect highest.places.size == top.spots.size
    for i, place in highest.places { expect is_same_place(place, top.spots[i]) }
  }
}

type Curve = shear | moment | sag

fn check_beam_with_model(subject: Beam, which: Curve) {
  solved = solution.solve(subject) catch _ { return }
  check_with_model(solved.answer.curve(piece => [piece.shear, piece.moment, piece.sag][Int(which)]))
}

test "a beam's peaks, and all their places, are the model's" (plan: Plan, which: Curve) {
  check_beam_with_model(beam_of(plan.text()), which)
}

test "twin peaks are both named, unless one is a hair lower" (
  plan: Plan,
  pairing: Pairing,
  which: Curve,
) {
  check_beam_with_model(plan.paired(pairing), which)
}

// Shapes for t from 0 to 2, with the constant first. All but the last are highest at exactly 4.
const shapes: List<List<Int>> = [
  [4],                  // all along
  [0, 2],               // at the right end
  [4, -4],              // at the left end
  [4, -8, 4],           // at both ends
  [3, 4, -6, 4, -1],    // at 1, where it's very flat
  [0, 0, 4, 0, -1],     // at sqrt(2)
  [0, 16, -20, 8, -1],  // at 2 - sqrt(2)
  [3, 8, -20, 16, -4],  // at two irrational places
  [-4, 12, -6, 1],      // at the right end, where it's level
  [0, 4, 0, -1],        // lower, at an irrational place and with an irrational value
]

type Shape = Int where 0 <= it <= 9

fn curve_of(chosen: [Shape]) -> List<Segment> { end_to_end(chosen.map(i => shapes[i])) }

test "each kind of tie is named beside each other kind" {
  check_with_model(curve_of([each(0..10), each(0..10)]))
}

test "a longer run of ties is named in full" (chosen: [Shape; 5]) {
  check_with_model(curve_of(chosen))
}
