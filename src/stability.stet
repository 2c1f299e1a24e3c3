// Finds the parts of a beam that could swing without bending.
//
// The *joints* are the two ends and the hinges, and a *part* runs from one joint to the next. A
// part that doesn't bend is straight, so it moves only if one of its two joints does.
part proofs/stability

import ./beam { Beam, Stretch, Support }
import ./ratio { Ratio, gap }

// How a part is held, leaving aside what merely props up one of its joints.
pub type Grip =
  | free   // its joints can move as they like
  | pivot  // it's a seesaw on one support, so both joints move or neither does
  | firm   // it has a fixed support, or two others, so neither joint moves

// How far a joint moves down, as a fraction.
pub spec data Drop { top: Int, bottom: Int } where bottom > 0

// A way for the beam to move without bending: a drop for each joint.
pub spec data Motion { drops: List<Drop> }

// How far x moves on a straight part whose ends drop by `left` and `right`, times something above
// 0. Each end's drop is weighted by the distance from x to the other end.
pub spec fn drop_at(x: Ratio, start: Ratio, end: Ratio, left: Drop, right: Drop) -> Int {
  left.top * right.bottom * (gap(x, end) * start.bottom())
    + right.top * left.bottom * (gap(start, x) * end.bottom())
}

// A part can't move where it's supported, nor tilt if the support is fixed. A spring counts too,
// since moving it would take force.
pub spec fn allows(support: Support, start: Ratio, end: Ratio, left: Drop, right: Drop) -> Bool {
  if gap(start, support.at) < 0 or gap(support.at, end) < 0 { return true }
  drop_at(support.at, start, end, left, right) == 0
    and (support.kind is not :fixed or left.top * right.bottom == right.top * left.bottom)
}

pub spec fn is_allowed(motion: Motion, joints: [Ratio], supports: [Support]) -> Bool {
  motion.drops.size == joints.size and every i in 0..joints.size - 1 {
    every support in supports {
      allows(support, joints[i], joints[i + 1], motion.drops[i], motion.drops[i + 1])
    }
  }
}

// Whether the supports allow any motion that moves this part.
pub spec fn can_swing(joints: [Ratio], supports: [Support], part: Int) -> Bool {
  0 <= part < joints.size - 1 and any motion: Motion {
    is_allowed(motion, joints, supports)
      and (motion.drops[part].top != 0 or motion.drops[part + 1].top != 0)
  }
}

pub fn joints_of(subject: Beam) -> List<Ratio> {
  claim result.size == subject.hinges.size + 2
  claim result[0].top() == 0 and result[1..] == subject.hinges + [subject.length]

  [ratio.zero()] + subject.hinges + [subject.length]
}

// The parts that could swing, from left to right. The beam is stable if there are none.
pub fn loose_parts(joints: [Ratio], supports: [Support]) -> List<Stretch> {
  require joints.size >= 2, every i in 1..joints.size { joints[i - 1].is_below(joints[i]) }

  // Every part that can swing is named, so no loose beam is passed.
  claim every i in 0..joints.size - 1 {
    if can_swing(joints, supports, i) {
      result.has(Stretch { start: joints[i], end: joints[i + 1] })
    }
  }

  // No other is, so no stable beam is refused.
  claim every part in result {
    any i in 0..joints.size - 1 {
      part == Stretch { start: joints[i], end: joints[i + 1] } and can_swing(joints, supports, i)
    }
  }

  parts = List.filled_by(joints.size - 1, i => Stretch { start: joints[i], end: joints[i + 1] })
  propped = joints.map(joint => is_propped(joint, supports))
  grips = parts.map(part => grip(part, supports))
  moves = moving_joints(propped, grips)
  prove every i in 0..parts.size {
    can_swing(joints, supports, i) == (moves[i] or moves[i + 1])
  } by {
    swings_if_a_joint_moves(joints, supports, propped, grips, moves, i)
  }

  var loose = List<Stretch>()
  for i, part in parts {
    if moves[i] or moves[i + 1] { loose.push(part) }
  }

  loose
}

fn is_propped(joint: Ratio, supports: [Support]) -> Bool {
  claim result == has_support(joint, supports)

  supports.any(support => support.at.equals(joint))
}

fn grip(part: Stretch, supports: [Support]) -> Grip {
  claim is_grip(result, part.start, part.end, supports)

  if supports.any(support => support.kind is :fixed and part.has(support.at)) { return :firm }
  first = supports.first_where(support => part.has_inside(support.at)) else return :free
  if supports.any(other => part.has_inside(other.at) and not other.at.equals(first.at)) {
    :firm
  } else {
    :pivot
  }
}

// Whether the supports let just the joints that are marked in `moves` move.
spec fn is_possible(moves: [Bool], propped: [Bool], grips: [Grip]) -> Bool {
  moves.size == propped.size == grips.size + 1
    and every joint in 0..moves.size { not (propped[joint] and moves[joint]) }
    and every part in 0..grips.size {
      match grips[part] {
        :free => true
        :pivot => moves[part] == moves[part + 1]
        :firm => not moves[part] and not moves[part + 1]
      }
    }
}

fn moving_joints(propped: [Bool], grips: [Grip]) -> List<Bool> {
  require propped.size == grips.size + 1

  // The joints that are said to move really can, so no stable beam is refused.
  claim is_possible(result, propped, grips)

  // No other joint can move, so no loose beam is passed.
  claim every moves: List<Bool> {
    if is_possible(moves, propped, grips) {
      every joint in 0..moves.size {
        if moves[joint] { result[joint] }
      }
    }
  }

  var free = propped.map(is_held => not is_held)

  // Stillness passes along a row of seesaws, first to the right and then to the left.
  for part in 0..grips.size {
    invariant holds_rightward(free, grips, part)

    if grips[part] is :firm { free[part] = false }
    if grips[part] is not :free and not free[part] { free[part + 1] = false }
  }

  for part in reverse 0..grips.size {
    invariant holds_rightward(free, grips, grips.size)

    if grips[part] is :pivot and not free[part + 1] { free[part] = false }
  }

  free
}

// Whether the first `count` parts are still if they're firm, and pass stillness on to the right.
spec fn holds_rightward(free: [Bool], grips: [Grip], count: Int) -> Bool {
  0 <= count <= grips.size < free.size and every part in 0..count {
    (grips[part] is not :firm or not free[part])
      and (grips[part] is :free or free[part] or not free[part + 1])
  }
}
