// Judges whether a span or overhang moves more than a limit such as 1 in 360 allows.
import ./beam { Span, Stretch }
import ./fractions { Fraction }
import ./peaks { Peak, Peaks }
import ./ratio { Ratio }

// The 360 of "1 in 360". One of 1 or less would let a span move its whole length.
pub type Limit { pub readonly one_in: Ratio }
  claim @one_in.top() > @one_in.bottom()

pub fn Limit.of(one_in: Ratio) -> Limit? {
  claim match result {
    some(limit) => limit.one_in == one_in
    none => one_in.top() <= one_in.bottom()
  }

  if ratio.one().is_below(one_in) { Limit { one_in } } else { none }
}

// `furthest` is the greater of the sag and the lift, or none if there's neither.
pub data Verdict { furthest: Peak?, allowed: Ratio, passes: Bool }

pub fn judge(span: Span, sag: Peaks, limit: Limit) -> Verdict {
  claim is_allowance(result.allowed, span, limit)

  // Whatever the limit, a span may never move its whole length, or an overhang twice its own.
  claim if span.stretch.start.is_below(span.stretch.end) { is_within_reach(result.allowed, span) }

  // Neither the sag nor the lift gets past, by however little.
  claim if result.passes {
    stays_within(sag.positive, result.allowed) and stays_within(sag.negative, result.allowed)
  }

  // And nothing fails unless one of them goes too far.
  claim result.passes
    or goes_past(sag.positive, result.allowed)
    or goes_past(sag.negative, result.allowed)

  allowed = may_move(span, limit)
  proof dividing_shrinks(allowed, span, limit)
  passes = is_allowed(sag.positive, allowed) and is_allowed(sag.negative, allowed)
  Verdict { furthest: greater(sag), allowed, passes }
}

// What the limit divides: a span's length, or twice an overhang's. `may_move` works this out for
// itself, so that one slip can't be in both.
spec fn reach_of(span: Span) -> Fraction {
  Stretch { start, end } = span.stretch
  lengths = if span.kind is :between(_) { 1 } else { 2 }
  Fraction { top: lengths * ratio.gap(start, end), bottom: start.bottom() * end.bottom() }
}

// Whether `allowed` times the limit is that reach.
spec fn is_allowance(allowed: Ratio, span: Span, limit: Limit) -> Bool {
  reach = reach_of(span)
  allowed.is_fraction(reach.top * limit.one_in.bottom(), reach.bottom * limit.one_in.top())
}

spec fn is_within_reach(allowed: Ratio, span: Span) -> Bool {
  reach = reach_of(span)
  allowed.top() * reach.bottom < reach.top * allowed.bottom()
}

spec fn stays_within(found: Peak?, allowed: Ratio) -> Bool {
  if found is some(peak) { peak.size.is_at_most(allowed) } else { true }
}

spec fn goes_past(found: Peak?, allowed: Ratio) -> Bool {
  found is some(peak) and peak.size.is_above(allowed)
}

fn is_allowed(found: Peak?, allowed: Ratio) -> Bool {
  peak = found else return true
  peak.size.compare(:exact(allowed)) <= 0
}

fn may_move(span: Span, limit: Limit) -> Ratio {
  claim is_allowance(result, span, limit)

  lengths = ratio.whole(match span.kind {
    :between(_) => 1
    :left_overhang | :right_overhang(_) => 2
  })

  spec top = ratio.gap(span.stretch.start, span.stretch.end)
  spec bottom = span.stretch.start.bottom() * span.stretch.end.bottom()
  length = span.stretch.length()
  reach = length.mul(lengths)
  proof ratio.product_of_fraction(reach, length, top, bottom, lengths)
  allowed = reach.div(limit.one_in)
  proof ratio.quotient_of_fraction(allowed, reach, top * lengths.top(), bottom, limit.one_in)
  allowed
}

fn greater(sag: Peaks) -> Peak? {
  (some(down), some(up)) = (sag.positive, sag.negative) else return sag.positive else sag.negative
  if down.size.compare(up.size) < 0 { up } else { down }
}

proof fn dividing_shrinks(allowed: Ratio, span: Span, limit: Limit) {
  require is_allowance(allowed, span, limit)
  claim if ratio.gap(span.stretch.start, span.stretch.end) > 0 { is_within_reach(allowed, span) }

  reach = reach_of(span)
  quotient_is_below(allowed, reach.top, reach.bottom, limit)
}

proof fn quotient_is_below(quotient: Ratio, top: Int, bottom: Int, limit: Limit) {
  require quotient.is_fraction(top * limit.one_in.bottom(), bottom * limit.one_in.top())
  claim if top > 0 { quotient.top() * bottom < top * quotient.bottom() }
}
