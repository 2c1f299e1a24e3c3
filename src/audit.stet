// Checks an answer against the beam itself, with none of the brackets that found it. A stable beam
// has only one answer that passes all three checks.
import ./answer { Answer, Piece, Reaction }
import ./beam { Beam, Load, Support }
import ./poly { Poly }
import ./ratio { Ratio }

// The sums of plain statics. Turning effects are about the left end.
pub data Totals {
  load_down: Ratio,
  support_up: Ratio,
  load_clockwise: Ratio,
  support_anticlockwise: Ratio,
}

pub fn totals(subject: Beam, reactions: [Reaction]) -> Totals {
  turning = List.filled_by(reactions.size, i => {
    reactions[i].force.mul(subject.supports[i].at).sub(reactions[i].moment)
  })

  Totals {
    load_down: ratio.sum(subject.loads.map(load => weight(load))),
    support_up: ratio.sum(reactions.map(reaction => reaction.force)),
    load_clockwise: ratio.sum(subject.loads.map(load => turning_effect(load))),
    support_anticlockwise: ratio.sum(turning),
  }
}

fn weight(load: Load) -> Ratio {
  match load {
    :point(point) => point.size
    :couple(_) => ratio.zero()
    :spread(spread) =>
      spread.first.add(spread.last).mul(spread.stretch.length()).div(ratio.whole(2))
  }
}

fn turning_effect(load: Load) -> Ratio {
  match load {
    :point(point) => point.size.mul(point.at)
    :couple(couple) => couple.size
    :spread(spread) => {
      // It's two triangles, and each acts a third of the way in from its tall side.
      half = spread.stretch.length().div(ratio.whole(2))
      third = spread.stretch.length().div(ratio.whole(3))
      left = spread.first.mul(half).mul(spread.stretch.start.add(third))
      left.add(spread.last.mul(half).mul(spread.stretch.end.sub(third)))
    }
  }
}

// The support forces balance all the loads and all their turning effects.
pub fn is_balanced(subject: Beam, found: Answer) -> Bool {
  if found.reactions.size != subject.supports.size { return false }
  sums = totals(subject, found.reactions)
  sums.load_down == sums.support_up and sums.load_clockwise == sums.support_anticlockwise
}

// Whether the sag is 0 at each rigid support, on every piece that reaches it.
pub spec fn stays_on_supports(subject: Beam, pieces: [Piece]) -> Bool {
  every piece in pieces {
    every support in subject.supports { stays_on(support, piece) }
  }
}

pub spec fn stays_on(support: Support, piece: Piece) -> Bool {
  support.kind is :spring(_)
    or not ratio.in_order(piece.stretch.start, support.at)
    or not ratio.in_order(support.at, piece.stretch.end)
    or poly.value_top(piece.sag.coefficients, support.at) == 0
}

// The beam does what each support and hinge makes it do.
pub fn obeys_supports(subject: Beam, found: Answer) -> Bool {
  claim if result { stays_on_supports(subject, found.pieces) }

  if found.reactions.size != subject.supports.size { return false }
  for piece in found.pieces {
    for i, support in subject.supports {
      if piece.stretch.has(support.at) and not obeys(support, found.reactions[i], piece) {
        return false
      }
    }

    for hinge in subject.hinges {
      if piece.stretch.has(hinge) and not piece.moment.at(hinge).is_zero() { return false }
    }
  }

  true
}

fn obeys(support: Support, reaction: Reaction, piece: Piece) -> Bool {
  claim if result { stays_on(support, piece) }

  sag = piece.sag.at(support.at)
  match support.kind {
    :pin | :roller => sag.is_zero() and reaction.moment.is_zero()
    :fixed => sag.is_zero() and piece.slope.at(support.at).is_zero()
    :spring(rate) => sag.mul(rate) == reaction.force and reaction.moment.is_zero()
  }
}

// Each curve is the integral of the one before it, and only jumps where something makes it.
pub fn curves_follow(subject: Beam, found: Answer) -> Bool {
  if found.reactions.size != subject.supports.size { return false }
  if found.pieces.map(piece => piece.stretch) != subject.plain_stretches() { return false }
  var before = Ends {}
  for i, piece in found.pieces {
    x = piece.stretch.start
    after = ends(piece, x)
    if not is_integrated(subject, piece) { return false }
    if not jumps_match(subject, found, x, before, after) { return false }
    if i > 0 and after.sag != before.sag { return false }
    if i > 0 and after.slope != before.slope and not subject.hinges.has(x) { return false }
    before = ends(piece, piece.stretch.end)
  }

  jumps_match(subject, found, subject.length, before, Ends {})
}

// The curves' values at one end of a piece. Off the beam they're 0.
type Ends {
  shear: Ratio = ratio.zero(),
  moment: Ratio = ratio.zero(),
  slope: Ratio = ratio.zero(),
  sag: Ratio = ratio.zero(),
}

fn ends(piece: Piece, x: Ratio) -> Ends {
  Ends {
    shear: piece.shear.at(x),
    moment: piece.moment.at(x),
    slope: piece.slope.at(x),
    sag: piece.sag.at(x),
  }
}

fn is_integrated(subject: Beam, piece: Piece) -> Bool {
  zone =
    subject.stiffnesses.first_where(each => each.stretch.covers(piece.stretch)) else return false
  piece.load == spread_load(subject, piece.stretch)
    and piece.shear.derivative() == piece.load.neg()
    and piece.moment.derivative() == piece.shear
    and piece.slope.derivative().scaled(zone.value) == piece.moment.neg()
    and piece.sag.derivative() == piece.slope
}

fn spread_load(subject: Beam, stretch: beam.Stretch) -> Poly {
  var total = poly.zero()
  for load in subject.loads {
    if load is :spread(spread) and spread.stretch.covers(stretch) {
      rise = spread.last.sub(spread.first).div(spread.stretch.length())
      total = total.add(poly.of([spread.first.sub(rise.mul(spread.stretch.start)), rise]))
    }
  }

  total
}

fn jumps_match(subject: Beam, found: Answer, x: Ratio, before: Ends, after: Ends) -> Bool {
  var shear = before.shear, moment = before.moment
  for i, support in subject.supports {
    if support.at == x {
      shear = shear.add(found.reactions[i].force)
      moment = moment.add(found.reactions[i].moment)
    }
  }

  for load in subject.loads {
    if load is :point(point) and point.at == x { shear = shear.sub(point.size) }
    if load is :couple(couple) and couple.at == x { moment = moment.add(couple.size) }
  }

  after.shear == shear and after.moment == moment
}
