// Macaulay's method: integrates a beam's load four times, with the support forces left unknown,
// and writes down one condition for each unknown.
import ./beam { Beam, Zone }
import ./brackets { Formula, Term }
import ./linear { Sum }
import ./ratio { Ratio }

// What an unknown stands for. Each number is a position in the beam's supports or hinges.
pub type Meaning =
  | force(Size)     // upward
  | moment(Size)    // clockwise
  | kink(Size)      // EI times the jump in slope
  | slope_constant  // EI times the slope at the left end
  | sag_constant    // EI times the sag there

pub type Reason =
  | forces_balance
  | moments_balance
  | hinge_is_free(Size)
  | no_sag(Size)
  | spring_gives(Size)
  | no_slope(Size)

pub data Condition { reason: Reason, equation: Sum }

pub data Working {
  unknowns: List<Meaning>,
  stiffness: Ratio,  // the left end's, which is what EI means here
  load: Formula,
  shear: Formula,
  moment: Formula,
  bending: Formula,  // the moment that would bend a beam of stiffness EI as much as this one bends
  slope: Formula,    // times EI
  sag: Formula,      // times EI
  conditions: List<Condition>,
}

pub fn work_out(subject: Beam) -> Working {
  end = subject.length
  var unknowns = List<Meaning>()
  var forces = List<Term>(), couples = List<Term>(), spreads = List<Term>(), kinks = List<Term>()
  for i, support in subject.supports {
    forces.push(new_unknown(edit unknowns, :force(i), support.at))
    if support.kind is :fixed {
      couples.push(new_unknown(edit unknowns, :moment(i), support.at))
    }
  }

  for i, hinge in subject.hinges { kinks.push(new_unknown(edit unknowns, :kink(i), hinge)) }
  first_slope = new_unknown(edit unknowns, :slope_constant, ratio.zero())
  first_sag = new_unknown(edit unknowns, :sag_constant, ratio.zero())
  for each in subject.loads {
    match each {
      :point(point) => forces.push(Term { factor: point.size.neg(), start: point.at })
      :couple(couple) => couples.push(Term { factor: couple.size, start: couple.at })
      :spread(spread) => spreads.append(spread_terms(spread))
    }
  }

  load = brackets.formula(spreads.filter(term => term.start.is_below(end)))
  shear = load.integral(end).neg().plus(forces)
  moment = shear.integral(end).plus(couples)
  stiffness = subject.stiffnesses[0].value
  bending = bending_of(moment, subject.stiffnesses)
  slope = bending.integral(end).neg().plus(kinks + [first_slope])
  sag = slope.integral(end).plus([first_sag])
  var working = Working {
    unknowns,
    stiffness,
    load,
    shear,
    moment,
    bending,
    slope,
    sag,
    conditions: [],
  }

  working.conditions = working.conditions_of(subject)
  working
}

// Lists an unknown, and returns a step of that size.
fn new_unknown(edit unknowns: List<Meaning>, meaning: Meaning, at: Ratio) -> Term {
  unknowns.push(meaning)
  Term { factor: ratio.one(), unknown: unknowns.size - 1, start: at }
}

// A bracket never stops, so an opposite load starts where the real one ends.
fn spread_terms(spread: beam.Spread) -> List<Term> {
  beam.Stretch { start, end } = spread.stretch
  rise = spread.last.sub(spread.first).div(spread.stretch.length())
  [
    Term { factor: spread.first, start },
    Term { factor: rise, start, power: 1 },
    Term { factor: spread.last.neg(), start: end },
    Term { factor: rise.neg(), start: end, power: 1 },
  ]
}

// Scales the moment in each zone by the first zone's stiffness over its own.
fn bending_of(moment: Formula, stiffnesses: [Zone]) -> Formula {
  var corrections = List<Term>(), scale_before = ratio.one()
  for zone in stiffnesses[1..] {
    scale = stiffnesses[0].value.div(zone.value)
    change = moment.starting_at(zone.stretch.start).scaled(scale.sub(scale_before))
    corrections.extend(change.terms)
    scale_before = scale
  }

  moment.plus(corrections)
}

fn Working.conditions_of(self, subject: Beam) -> List<Condition> {
  // Past the right end there's no beam, and so no shear or moment.
  var conditions: List<Condition> = [
    Condition { reason: :forces_balance, equation: @shear.at(subject.length) },
    Condition { reason: :moments_balance, equation: @moment.at(subject.length) },
  ]
  for i, hinge in subject.hinges {
    conditions.push(Condition { reason: :hinge_is_free(i), equation: @moment.at(hinge) })
  }

  for i, support in subject.supports {
    var sag = @sag.at(support.at)
    if support.kind is :spring(rate) {
      sag.add(@stiffness.div(rate).neg(), @unknown_for(:force(i)))
      conditions.push(Condition { reason: :spring_gives(i), equation: sag })
    } else {
      conditions.push(Condition { reason: :no_sag(i), equation: sag })
    }

    if support.kind is :fixed {
      conditions.push(Condition { reason: :no_slope(i), equation: @slope.at(support.at) })
    }
  }

  conditions
}

pub fn Working.unknown_for(self, meaning: Meaning) -> linear.Unknown {
  @unknowns.find(meaning) else panic("the beam has that unknown")
}
