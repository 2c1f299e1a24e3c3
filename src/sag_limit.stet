// Judges whether a span or overhang moves more than a limit such as 1 in 360 allows.
import ./beam { Span }
import ./peaks { Peak, Peaks }
import ./ratio { Ratio }

// `furthest` is the greater of the sag and the lift, or none if there's neither.
pub data Verdict { furthest: Peak?, allowed: Ratio, passes: Bool }

pub fn judge(span: Span, sag: Peaks, limit: Ratio) -> Verdict {
  require limit.sign() > 0

  allowed = may_move(span, limit)
  furthest = greater(sag)
  passes = if furthest is some(peak) { peak.size.compare(:exact(allowed)) <= 0 } else { true }
  Verdict { furthest, allowed, passes }
}

fn may_move(span: Span, limit: Ratio) -> Ratio {
  share = span.stretch.length().div(limit)
  match span.kind {
    :between(_) => share
    :left_overhang | :right_overhang(_) => share.mul(ratio.whole(2))
  }
}

fn greater(sag: Peaks) -> Peak? {
  (some(down), some(up)) = (sag.positive, sag.negative) else return sag.positive else sag.negative
  if down.size.compare(up.size) < 0 { up } else { down }
}
