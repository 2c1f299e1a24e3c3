// Judges whether a span or overhang moves more than a limit such as 1 in 360 allows.
import ./beam { Span, Stretch }
import ./peaks { Peak, Peaks }
import ./ratio { Ratio }

// `furthest` is the greater of the sag and the lift, or none if there's neither.
pub data Verdict { furthest: Peak?, allowed: Ratio, passes: Bool }

pub fn judge(span: Span, sag: Peaks, limit: Ratio) -> Verdict {
  require limit.sign() > 0
  claim is_allowance(result.allowed, span, limit)

  // Neither the sag nor the lift gets past, by however little.
  claim if result.passes {
    stays_within(sag.positive, result.allowed) and stays_within(sag.negative, result.allowed)
  }

  // And nothing fails unless one of them goes too far.
  claim result.passes
    or goes_past(sag.positive, result.allowed)
    or goes_past(sag.negative, result.allowed)

  allowed = may_move(span, limit)
  passes = is_allowed(sag.positive, allowed) and is_allowed(sag.negative, allowed)
  Verdict { furthest: greater(sag), allowed, passes }
}

// Whether `allowed` times the limit is a span's length, or twice an overhang's.
spec fn is_allowance(allowed: Ratio, span: Span, limit: Ratio) -> Bool {
  Stretch { start, end } = span.stretch
  lengths = if span.kind is :between(_) { 1 } else { 2 }
  allowed.is_fraction(
    lengths * ratio.gap(start, end) * limit.bottom(),
    start.bottom() * end.bottom() * limit.top(),
  )
}

spec fn stays_within(found: Peak?, allowed: Ratio) -> Bool {
  if found is some(peak) { peak.size.is_at_most(allowed) } else { true }
}

spec fn goes_past(found: Peak?, allowed: Ratio) -> Bool {
  found is some(peak) and peak.size.is_above(allowed)
}

fn is_allowed(found: Peak?, allowed: Ratio) -> Bool {
  peak = found else return true
  peak.size.compare(:exact(allowed)) <= 0
}

fn may_move(span: Span, limit: Ratio) -> Ratio {
  require limit.sign() > 0
  claim is_allowance(result, span, limit)

  lengths = ratio.whole(match span.kind {
    :between(_) => 1
    :left_overhang | :right_overhang(_) => 2
  })

  spec top = ratio.gap(span.stretch.start, span.stretch.end)
  spec bottom = span.stretch.start.bottom() * span.stretch.end.bottom()
  length = span.stretch.length()
  reach = length.mul(lengths)
  proof ratio.product_of_fraction(reach, length, top, bottom, lengths)
  allowed = reach.div(limit)
  proof ratio.quotient_of_fraction(allowed, reach, top * lengths.top(), bottom, limit)
  allowed
}

fn greater(sag: Peaks) -> Peak? {
  (some(down), some(up)) = (sag.positive, sag.negative) else return sag.positive else sag.negative
  if down.size.compare(up.size) < 0 { up } else { down }
}
