// Finds how high a piecewise curve goes, and every place where it gets there.
import ./beam { Stretch }
import ./bounds { Bounds }
import ./piecewise { Segment }
import ./poly { Poly }
import ./ratio { Ratio }
import ./real { Real }

// A peak may be on just one side of a place where the curve jumps.
pub type Place = at(Real) | just_left(Ratio) | just_right(Ratio) | along(Stretch)

pub data Peak { size: Real, places: List<Place> }

// How far a curve goes above 0, and how far below. Both sizes are positive.
pub data Peaks { positive: Peak?, negative: Peak? }

pub data Point { x: Ratio, value: Ratio }

// A curve, and what was found out about it.
pub type Survey {
  pub readonly curve: List<Segment>,
  pub readonly peaks: Peaks,
  candidates: List<List<Candidate>>,  // for each segment
}

// A place where the curve might be highest, with rough bounds on its value there.
type Candidate { place: Place, x: Real, near: Bounds, formula: Poly, value: Bounds }

pub fn survey(take curve: List<Segment>) -> Survey {
  require not curve.is_empty()

  ends = [curve[0].stretch.start, curve[curve.size - 1].stretch.end]
  found = curve.map(segment => candidates(segment))
  Survey { curve, peaks: peaks_among(found, ends), candidates: found }
}

// The survey of one stretch of the curve, which has to start and end where segments do. Where the
// curve jumps at an end of the stretch, only the side within it counts.
pub fn Survey.part(self, stretch: Stretch) -> Survey {
  first = @curve.partition_point(segment => segment.stretch.start.is_below(stretch.start))
  end = @curve.partition_point(segment => segment.stretch.start.is_below(stretch.end))
  if end - first == @curve.size { return self }
  smooth_ends =
    [stretch.start, stretch.end].filter(x => piecewise.value_at(@curve, x) is :single(_))
  found = @candidates[first..end]
  Survey { curve: @curve[first..end], peaks: peaks_among(found, smooth_ends), candidates: found }
}

// Both ends of each stretch, and a point at or within a hair of each place where the curve turns.
pub fn Survey.outline(self) -> List<Point> {
  @candidates.flat_map(found => found.flat_map(candidate => candidate.points()))
}

// A peak at one of `smooth_ends` is "at" it, and not just to one side.
fn peaks_among(by_segment: [List<Candidate>], smooth_ends: [Ratio]) -> Peaks {
  found = by_segment.flat_map(each => each)
  Peaks {
    positive: highest(found, smooth_ends),
    negative: highest(found.map(candidate => candidate.upside_down()), smooth_ends),
  }
}

// A polynomial is highest and lowest at an end of its stretch, or where it's level.
fn candidates(segment: Segment) -> List<Candidate> {
  Stretch { start, end } = segment.stretch
  gradient = segment.formula.derivative()
  if gradient.is_zero() {
    return [Candidate(segment, :along(segment.stretch), :exact(start))]
  }

  var found: List<Candidate> = [Candidate(segment, :just_right(start), :exact(start))]
  for x in real.roots(gradient, start, end) {
    if x is :exact(number) and not segment.stretch.has_inside(number) { continue }
    found.push(Candidate(segment, :at(x), x))
  }

  found.push(Candidate(segment, :just_left(end), :exact(end)))
  found
}

fn Candidate.new(segment: Segment, place: Place, x: Real) -> Candidate {
  Segment { stretch, formula } = segment
  near = x.bounds(stretch.length().mul(ratio.fraction(1, 1 << 60)))
  Candidate { place, x, near, formula, value: near.through(formula) }
}

fn Candidate.upside_down(self) -> Candidate {
  Candidate { ..self, formula: @formula.neg(), value: @value.neg() }
}

fn Candidate.points(self) -> List<Point> {
  places: List<Ratio> = if @place is :along(flat) { [flat.start, flat.end] } else { [@near.low] }
  places.map(x => Point { x, value: @formula.at(x) })
}

fn highest(found: [Candidate], smooth_ends: [Ratio]) -> Peak? {
  // An exact value is costly, so it's only worked out where the bounds leave a chance.
  var reached = ratio.zero()
  for candidate in found { reached = ratio.higher(reached, candidate.value.low) }
  var size = Real.exact(ratio.zero()), places = List<Place>()
  for candidate in found {
    if candidate.value.high.is_below(reached) { continue }
    value = candidate.x.through(candidate.formula)
    order = value.compare(size)
    if order > 0 {
      size = value
      places.clear()
    }

    if order >= 0 { add_place(edit places, candidate.place, smooth_ends) }
  }

  if size == :exact(ratio.zero()) { none } else { Peak { size, places } }
}

// Adds a place to the right of the others, and joins it to the last one if they touch.
fn add_place(edit places: List<Place>, place: Place, smooth_ends: [Ratio]) {
  if places.last() is some(last) and joined(last, place) is some(both) {
    places[places.size - 1] = both
    return
  }

  places.push(match place {
    :just_left(x) | :just_right(x) if smooth_ends.has(x) => :at(:exact(x))
    else => place
  })
}

fn joined(left: Place, right: Place) -> Place? {
  match (left, right) {
    (:just_left(a), :just_right(b)) if a == b => :at(:exact(a))
    (:just_left(a), :along(b)) if a == b.start => right
    (:along(a), :just_right(b)) if a.end == b => left
    (:along(a), :along(b)) if a.end == b.start => :along(Stretch { start: a.start, end: b.end })
    else => none
  }
}
