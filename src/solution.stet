// Solves a beam, or refuses one that could swing.
import ./answer { Answer, Piece, Reaction }
import ./audit
import ./beam { Beam, Stretch }
import ./linear { Substitution }
import ./macaulay { Working }
import ./ratio { Ratio }
import ./stability

pub type Solution {
  pub readonly beam: Beam,
  pub readonly working: Working,
  pub readonly substitution: Substitution,
  pub readonly answer: Answer,
}
  // These hold because `solve` checks them on every call.
  claim audit.is_balanced(@beam, @answer)
  claim audit.obeys_supports(@beam, @answer)
  claim audit.curves_follow(@beam, @answer)

  // Whatever those checks look at, the beam doesn't sag at a rigid support.
  claim audit.stays_on_supports(@beam, @answer.pieces)

pub data CouldSwing { parts: List<Stretch> }

pub fn solve(subject: Beam) -> Solution {
  // A beam is refused if any part of it could swing, and only then.
  claim fails == any part in 0..=subject.hinges.size {
    stability.can_swing(stability.joints_of(subject), subject.supports, part)
  }

  // The answer that was checked is for this very beam.
  claim if succeeds { result.beam == subject }

  joints = stability.joints_of(subject)
  parts = stability.loose_parts(joints, subject.supports)

  // The first part that's named is one that can swing. Saying so spares the prover a long search.
  prove if parts.size > 0 {
    any i in 0..joints.size - 1 {
      parts[0] == Stretch { start: joints[i], end: joints[i + 1] }
        and stability.can_swing(joints, subject.supports, i)
    }
  }

  if not parts.is_empty() { fail CouldSwing { parts } }
  working = macaulay.work_out(subject)
  equations = working.conditions.map(condition => condition.equation)
  substitution = linear.solve(equations) else panic("a stable beam has exactly one solution")
  found = Answer {
    reactions: reactions(subject, working, substitution.values),
    pieces: pieces(subject, working, substitution.values),
  }

  if not audit.is_balanced(subject, found) { panic("the support forces don't balance the loads") }
  if not audit.obeys_supports(subject, found) { panic("the answer doesn't obey the supports") }
  if not audit.curves_follow(subject, found) { panic("the curves don't follow from the loads") }
  Solution { beam: subject, working, substitution, answer: found }
}

fn reactions(subject: Beam, working: Working, values: [Ratio]) -> List<Reaction> {
  List.filled_by(subject.supports.size, i => {
    is_fixed = subject.supports[i].kind is :fixed
    Reaction {
      force: values[working.unknown_for(:force(i))],
      moment: if is_fixed { values[working.unknown_for(:moment(i))] } else { ratio.zero() },
    }
  })
}

fn pieces(subject: Beam, working: Working, values: [Ratio]) -> List<Piece> {
  stretches = subject.plain_stretches()
  flexibility = ratio.one().div(working.stiffness)
  loads = working.load.pieces(stretches, values)
  shears = working.shear.pieces(stretches, values)
  moments = working.moment.pieces(stretches, values)
  slopes = working.slope.scaled(flexibility).pieces(stretches, values)
  sags = working.sag.scaled(flexibility).pieces(stretches, values)
  List.filled_by(stretches.size, i => Piece {
    stretch: stretches[i],
    load: loads[i],
    shear: shears[i],
    moment: moments[i],
    slope: slopes[i],
    sag: sags[i],
  })
}
