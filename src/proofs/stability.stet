// Why a part's grip says all that matters about its supports.
part of stability

spec fn has_support(joint: Ratio, supports: [Support]) -> Bool {
  any support in supports { gap(support.at, joint) == 0 }
}

spec fn is_inside(x: Ratio, start: Ratio, end: Ratio) -> Bool {
  gap(start, x) > 0 and gap(x, end) > 0
}

spec fn is_clamped(start: Ratio, end: Ratio, supports: [Support]) -> Bool {
  any support in supports {
    support.kind is :fixed and gap(start, support.at) >= 0 and gap(support.at, end) >= 0
  }
}

// Whether x is the one place inside the part where it's supported.
spec fn is_pivot(x: Ratio, start: Ratio, end: Ratio, supports: [Support]) -> Bool {
  is_inside(x, start, end)
    and every other in supports { not is_inside(other.at, start, end) or gap(other.at, x) == 0 }
}

spec fn is_grip(held: Grip, start: Ratio, end: Ratio, supports: [Support]) -> Bool {
  match held {
    :free => not is_clamped(start, end, supports)
      and every support in supports { not is_inside(support.at, start, end) }
    :pivot => not is_clamped(start, end, supports)
      and any support in supports { is_pivot(support.at, start, end, supports) }
    :firm => is_clamped(start, end, supports) or any a in supports {
      any b in supports {
        is_inside(a.at, start, end) and is_inside(b.at, start, end) and gap(b.at, a.at) != 0
      }
    }
  }
}

// A place at an end of a part moves just when that end does.
proof fn at_an_end(x: Ratio, start: Ratio, end: Ratio, left: Drop, right: Drop) {
  require gap(start, end) > 0
  claim if gap(x, start) == 0 {
    gap(x, end) > 0 and (drop_at(x, start, end, left, right) == 0) == (left.top == 0)
  }

  claim if gap(x, end) == 0 {
    gap(start, x) > 0 and (drop_at(x, start, end, left, right) == 0) == (right.top == 0)
  }

  // The distances from x to the two ends add up to the part's length.
  prove gap(start, x) * end.bottom() + gap(x, end) * start.bottom() == gap(start, end) * x.bottom()
  prove gap(start, end) * x.bottom() > 0

  if gap(x, start) == 0 {
    prove gap(start, x) == 0
    prove gap(x, end) * start.bottom() > 0
    ratio.product_is_zero(left.top * right.bottom, gap(x, end) * start.bottom())
  }

  if gap(x, end) == 0 {
    ratio.product_is_zero(right.top * left.bottom, gap(start, x) * end.bottom())
    ratio.product_is_zero(right.top, left.bottom)
  }
}

proof fn seesaw(x: Ratio, start: Ratio, end: Ratio, left: Drop, right: Drop) {
  require is_inside(x, start, end), drop_at(x, start, end, left, right) == 0
  claim (left.top == 0) == (right.top == 0)

  ratio.product_is_zero(left.top, right.bottom)
  ratio.product_is_zero(right.top, left.bottom)
  ratio.product_is_zero(left.top * right.bottom, gap(x, end) * start.bottom())
  ratio.product_is_zero(right.top * left.bottom, gap(start, x) * end.bottom())
}

proof fn clamp_holds(x: Ratio, start: Ratio, end: Ratio, left: Drop, right: Drop) {
  require gap(start, end) > 0, drop_at(x, start, end, left, right) == 0
  require left.top * right.bottom == right.top * left.bottom
  claim left.top == 0 and right.top == 0

  prove drop_at(x, start, end, left, right)
    == left.top * right.bottom * gap(start, end) * x.bottom()
}

// If a part stays still at x, it does at y just when they're the same place or it doesn't move.
proof fn second_place(x: Ratio, y: Ratio, start: Ratio, end: Ratio, left: Drop, right: Drop) {
  require gap(start, end) > 0, drop_at(x, start, end, left, right) == 0
  claim if gap(y, x) == 0 { drop_at(y, start, end, left, right) == 0 }
  claim if gap(y, x) != 0 and drop_at(y, start, end, left, right) == 0 {
    left.top == 0 and right.top == 0
  }

  tilt = left.top * right.bottom - right.top * left.bottom
  prove drop_at(y, start, end, left, right) * x.bottom()
      - drop_at(x, start, end, left, right) * y.bottom()
    == tilt * gap(y, x) * start.bottom() * end.bottom()
  ratio.product_is_zero(tilt, gap(y, x))
  ratio.product_is_zero(tilt * gap(y, x), start.bottom())
  ratio.product_is_zero(tilt * gap(y, x) * start.bottom(), end.bottom())
  if tilt == 0 { clamp_holds(x, start, end, left, right) }
}

// Whether a part's grip, and the supports at its ends, let just these ends move.
spec fn suits(
  held: Grip,
  start: Ratio,
  end: Ratio,
  supports: [Support],
  left: Bool,
  right: Bool,
) -> Bool {
  not (left and has_support(start, supports))
    and not (right and has_support(end, supports))
    and (held is not :pivot or left == right)
    and (held is not :firm or not (left or right))
}

proof fn allowed_part_suits(
  held: Grip,
  start: Ratio,
  end: Ratio,
  supports: [Support],
  left: Drop,
  right: Drop,
) {
  require gap(start, end) > 0, is_grip(held, start, end, supports)
  require every support in supports { allows(support, start, end, left, right) }
  claim suits(held, start, end, supports, left.top != 0, right.top != 0)

  prove every a in supports {
    if gap(a.at, start) == 0 { left.top == 0 }
  } by {
    at_an_end(a.at, start, end, left, right)
  }

  prove every a in supports {
    if gap(a.at, end) == 0 { right.top == 0 }
  } by {
    at_an_end(a.at, start, end, left, right)
  }

  prove every a in supports {
    if is_inside(a.at, start, end) { (left.top == 0) == (right.top == 0) }
  } by {
    seesaw(a.at, start, end, left, right)
  }

  prove every a in supports {
    if a.kind is :fixed and gap(start, a.at) >= 0 and gap(a.at, end) >= 0 {
      left.top == 0 and right.top == 0
    }
  } by {
    clamp_holds(a.at, start, end, left, right)
  }

  prove every a in supports {
    every b in supports {
      if is_inside(a.at, start, end) and is_inside(b.at, start, end) and gap(b.at, a.at) != 0 {
        left.top == 0 and right.top == 0
      }
    }
  } by {
    second_place(a.at, b.at, start, end, left, right)
  }
}

// The drop of a seesaw's right end, given that of its left.
spec fn other_end(x: Ratio, start: Ratio, end: Ratio, left: Drop) -> Drop {
  require is_inside(x, start, end)
  claim drop_at(x, start, end, left, result) == 0
  claim (result.top == 0) == (left.top == 0)

  Drop {
    top: -left.top * (gap(x, end) * start.bottom()),
    bottom: left.bottom * (gap(start, x) * end.bottom()),
  }
}

// A drop for a part's right end that goes with that of its left.
spec fn next_drop(
  held: Grip,
  start: Ratio,
  end: Ratio,
  supports: [Support],
  left: Drop,
  moves: Bool,
) -> Drop {
  if held is :pivot
      and supports.first_where(each => is_inside(each.at, start, end)) is some(pivot) {
    other_end(pivot.at, start, end, left)
  } else {
    Drop { top: if moves { 1 } else { 0 }, bottom: 1 }
  }
}

proof fn next_drop_is_allowed(
  held: Grip,
  start: Ratio,
  end: Ratio,
  supports: [Support],
  left: Drop,
  moves: Bool,
) {
  require gap(start, end) > 0, is_grip(held, start, end, supports)
  require suits(held, start, end, supports, left.top != 0, moves)
  claim (next_drop(held, start, end, supports, left, moves).top != 0) == moves
  claim every support in supports {
    allows(support, start, end, left, next_drop(held, start, end, supports, left, moves))
  }

  right = next_drop(held, start, end, supports, left, moves)
  if held is :firm { return }

  if held is :pivot {
    first = supports.first_where(each => is_inside(each.at, start, end)) else return
    pivot = supports.first_where(each => is_pivot(each.at, start, end, supports)) else return
    prove gap(pivot.at, first.at) == 0
    second_place(first.at, pivot.at, start, end, left, right)
    prove every a in supports {
      if is_inside(a.at, start, end) { drop_at(a.at, start, end, left, right) == 0 }
    } by {
      second_place(pivot.at, a.at, start, end, left, right)
    }
  }

  // Any other support on the part is at an end, which doesn't move.
  prove every a in supports { allows(a, start, end, left, right) } by {
    at_an_end(a.at, start, end, left, right)
  }
}

spec fn describes(propped: [Bool], grips: [Grip], joints: [Ratio], supports: [Support]) -> Bool {
  propped.size == joints.size == grips.size + 1
    and grips.size > 0
    and every i in 0..joints.size { propped[i] == has_support(joints[i], supports) }
    and every i in 0..grips.size {
      gap(joints[i], joints[i + 1]) > 0 and is_grip(grips[i], joints[i], joints[i + 1], supports)
    }
}

// A drop for each joint, so that just those in `moves` move.
spec fn drop_of(
  joint: Int,
  joints: [Ratio],
  supports: [Support],
  grips: [Grip],
  moves: [Bool],
) -> Drop {
  require 0 <= joint <= grips.size, joints.size == moves.size == grips.size + 1
  decreases joint

  if joint == 0 {
    return Drop { top: if moves[0] { 1 } else { 0 }, bottom: 1 }
  }

  left = drop_of(joint - 1, joints, supports, grips, moves)
  next_drop(grips[joint - 1], joints[joint - 1], joints[joint], supports, left, moves[joint])
}

proof fn drop_is_allowed(
  joint: Int,
  joints: [Ratio],
  supports: [Support],
  propped: [Bool],
  grips: [Grip],
  moves: [Bool],
) {
  require describes(propped, grips, joints, supports), is_possible(moves, propped, grips)
  require 0 <= joint <= grips.size
  decreases joint
  claim (drop_of(joint, joints, supports, grips, moves).top != 0) == moves[joint]
  claim if joint > 0 {
    every support in supports {
      allows(
        support,
        joints[joint - 1],
        joints[joint],
        drop_of(joint - 1, joints, supports, grips, moves),
        drop_of(joint, joints, supports, grips, moves),
      )
    }
  }

  if joint == 0 { return }
  drop_is_allowed(joint - 1, joints, supports, propped, grips, moves)
  left = drop_of(joint - 1, joints, supports, grips, moves)
  next_drop_is_allowed(
    grips[joint - 1],
    joints[joint - 1],
    joints[joint],
    supports,
    left,
    moves[joint],
  )
}

proof fn possible_moves_swing(
  joints: [Ratio],
  supports: [Support],
  propped: [Bool],
  grips: [Grip],
  moves: [Bool],
  part: Int,
) {
  require describes(propped, grips, joints, supports), is_possible(moves, propped, grips)
  require 0 <= part < grips.size, moves[part] or moves[part + 1]
  claim can_swing(joints, supports, part)

  motion = Motion {
    drops: range_list(0, joints.size).map(i => drop_of(i, joints, supports, grips, moves)),
  }

  prove every i in 0..grips.size {
    every support in supports {
      allows(support, joints[i], joints[i + 1], motion.drops[i], motion.drops[i + 1])
    }
  } by {
    drop_is_allowed(i + 1, joints, supports, propped, grips, moves)
  }

  drop_is_allowed(part, joints, supports, propped, grips, moves)
  drop_is_allowed(part + 1, joints, supports, propped, grips, moves)
}

proof fn allowed_motion_is_possible(
  motion: Motion,
  joints: [Ratio],
  supports: [Support],
  propped: [Bool],
  grips: [Grip],
) {
  require describes(propped, grips, joints, supports), is_allowed(motion, joints, supports)
  claim is_possible(motion.drops.map(drop => drop.top != 0), propped, grips)

  drops = motion.drops
  prove every i in 0..grips.size {
    suits(grips[i], joints[i], joints[i + 1], supports, drops[i].top != 0, drops[i + 1].top != 0)
  } by {
    allowed_part_suits(grips[i], joints[i], joints[i + 1], supports, drops[i], drops[i + 1])
  }
}

proof fn swings_if_a_joint_moves(
  joints: [Ratio],
  supports: [Support],
  propped: [Bool],
  grips: [Grip],
  moves: [Bool],
  part: Int,
) {
  require describes(propped, grips, joints, supports), is_possible(moves, propped, grips)
  require 0 <= part < grips.size, joints.size <= Size.max_items()
  require every other: List<Bool> {
    if is_possible(other, propped, grips) {
      every joint in 0..other.size {
        if other[joint] { moves[joint] }
      }
    }
  }

  claim can_swing(joints, supports, part) == (moves[part] or moves[part + 1])

  if moves[part] or moves[part + 1] {
    possible_moves_swing(joints, supports, propped, grips, moves, part)
  } else {
    prove every motion: Motion {
      if is_allowed(motion, joints, supports) {
        motion.drops[part].top == 0 and motion.drops[part + 1].top == 0
      }
    } by {
      allowed_motion_is_possible(motion, joints, supports, propped, grips)
    }
  }
}
