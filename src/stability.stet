// Finds the parts of a beam that could swing without bending.
//
// The *joints* are the two ends and the hinges, and a *part* runs from one joint to the next. A
// part that doesn't bend is straight, so it moves only if one of its two joints does.
import ./beam { Beam, Stretch }
import ./ratio

// How a part is held, leaving aside what merely props up one of its joints.
pub type Grip =
  | free   // its joints can move as they like
  | pivot  // it's a seesaw on one support, so both joints move or neither does
  | firm   // it has a fixed support, or two others, so neither joint moves

// The parts that could swing, from left to right. The beam is stable if there are none.
pub fn loose_parts(subject: Beam) -> List<Stretch> {
  joints = [ratio.zero()] + subject.hinges + [subject.length]
  parts = beam.stretches_between(joints)
  propped = joints.map(joint => subject.supports.any(support => support.at == joint))
  moves = moving_joints(propped, parts.map(part => grip(subject, part)))
  var loose = List<Stretch>()
  for i, part in parts {
    if moves[i] or moves[i + 1] { loose.push(part) }
  }

  loose
}

fn grip(subject: Beam, part: Stretch) -> Grip {
  if subject.supports.any(support => support.kind is :fixed and part.has(support.at)) {
    return :firm
  }

  match subject.supports.count(support => part.has_inside(support.at)) {
    0 => :free
    1 => :pivot
    else => :firm
  }
}

// Whether the supports let just the joints that are marked in `moves` move.
spec fn is_possible(moves: [Bool], propped: [Bool], grips: [Grip]) -> Bool {
  moves.size == propped.size == grips.size + 1
    and every joint in 0..moves.size { not (propped[joint] and moves[joint]) }
    and every part in 0..grips.size {
      match grips[part] {
        :free => true
        :pivot => moves[part] == moves[part + 1]
        :firm => not moves[part] and not moves[part + 1]
      }
    }
}

fn moving_joints(propped: [Bool], grips: [Grip]) -> List<Bool> {
  require propped.size == grips.size + 1

  // The joints that are said to move really can, so no stable beam is refused.
  claim is_possible(result, propped, grips)

  // No other joint can move, so no loose beam is passed.
  claim every moves: List<Bool> {
    if is_possible(moves, propped, grips) {
      every joint in 0..moves.size {
        if moves[joint] { result[joint] }
      }
    }
  }

  var free = propped.map(is_propped => not is_propped)

  // Stillness passes along a row of seesaws, first to the right and then to the left.
  for part in 0..grips.size {
    invariant holds_rightward(free, grips, part)

    if grips[part] is :firm { free[part] = false }
    if grips[part] is not :free and not free[part] { free[part + 1] = false }
  }

  for part in reverse 0..grips.size {
    invariant holds_rightward(free, grips, grips.size)

    if grips[part] is :pivot and not free[part + 1] { free[part] = false }
  }

  free
}

// Whether the first `count` parts are still if they're firm, and pass stillness on to the right.
spec fn holds_rightward(free: [Bool], grips: [Grip], count: Int) -> Bool {
  0 <= count <= grips.size < free.size and every part in 0..count {
    (grips[part] is not :firm or not free[part])
      and (grips[part] is :free or free[part] or not free[part + 1])
  }
}
