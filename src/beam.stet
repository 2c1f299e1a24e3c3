// A beam, and what holds it and loads it.
//
// Positions are measured from the left end. Loads are positive downward, and couples clockwise.
import ./ratio { Ratio }

// Only beam_file builds one from a user's words, and it sees to what the comments here say.
pub data Beam {
  length: Ratio,
  units: Units?,
  stiffnesses: List<Zone>,  // from left to right, covering the beam once
  supports: List<Support>,  // from left to right, each in a place of its own
  hinges: List<Ratio>,      // the same, and never at an end, a fixed support or a couple
  loads: List<Load>,
}

// These only label the answers. Nothing is converted.
pub data Units { force: Text, length: Text }

// A stretch of the beam, with `start` below `end`.
pub data Stretch { start: Ratio, end: Ratio }

// A stretch of one stiffness, EI, or of one section modulus, Z. The value is above 0.
pub data Zone { stretch: Stretch, value: Ratio }

pub data Support { at: Ratio, kind: SupportKind }

// A spring holds the force that it takes to press it down by one unit of length.
pub type SupportKind = pin | roller | fixed | spring(Ratio)

pub type Load = point(Lump) | couple(Lump) | spread(Spread)

// A force or a couple that acts in one place.
pub data Lump { size: Ratio, at: Ratio }

// A load per unit of length, which runs in a straight line from `first` to `last`.
pub data Spread { stretch: Stretch, first: Ratio, last: Ratio }

// A span between two neighboring supports, or an overhang from an outer one to a free end.
pub data Span { stretch: Stretch, kind: SpanKind }

// These hold the index of the support at the left end.
pub type SpanKind = between(Size) | left_overhang | right_overhang(Size)

pub fn Stretch.length(self) -> Ratio { @end.sub(@start) }
pub fn Stretch.has(self, x: Ratio) -> Bool { @start.is_at_most(x) and x.is_at_most(@end) }
pub fn Stretch.has_inside(self, x: Ratio) -> Bool { @start.is_below(x) and x.is_below(@end) }
pub fn Stretch.covers(self, other: Stretch) -> Bool { @has(other.start) and @has(other.end) }

// Two stretches that only touch don't overlap.
pub fn Stretch.overlaps(self, other: Stretch) -> Bool {
  claim result == (ratio.gap(@start, other.end) > 0 and ratio.gap(other.start, @end) > 0)

  @start.is_below(other.end) and other.start.is_below(@end)
}

// The stretches between neighboring places, which may be given in any order and more than once.
pub fn stretches_between(take places: List<Ratio>) -> List<Stretch> {
  cuts = ratio.sorted_distinct(places)
  List.filled_by(max(cuts.size - 1, 0), i => Stretch { start: cuts[i], end: cuts[i + 1] })
}

// The stretches on which nothing starts, ends or acts, so that each curve is one polynomial.
pub fn Beam.plain_stretches(self) -> List<Stretch> {
  var places = @hinges + @supports.map(support => support.at)
  for zone in @stiffnesses { places.extend([zone.stretch.start, zone.stretch.end]) }
  for load in @loads { places.append(load.places()) }
  stretches_between(places)
}

// The spans and overhangs, from left to right.
pub fn Beam.spans(self) -> List<Span> {
  require not @supports.is_empty()

  var spans = List<Span>(), start = ratio.zero()
  for i, support in @supports {
    stretch = Stretch { start, end: support.at }
    if i > 0 {
      spans.push(Span { stretch, kind: :between(i - 1) })
    } else if start.is_below(support.at) {
      spans.push(Span { stretch, kind: :left_overhang })
    }

    start = support.at
  }

  if start.is_below(@length) {
    stretch = Stretch { start, end: @length }
    spans.push(Span { stretch, kind: :right_overhang(@supports.size - 1) })
  }

  spans
}

pub fn Load.places(self) -> List<Ratio> {
  match self {
    :point(lump) | :couple(lump) => [lump.at]
    :spread(spread) => [spread.stretch.start, spread.stretch.end]
  }
}
