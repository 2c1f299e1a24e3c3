import ./ratio { Ratio, whole }
import ./samples { Positive, beam_of }
import ./solution { CouldSwing }

fn loose(lines: Str) -> Text {
  subject = beam_of("length 10; {lines}")
  parts = loose_parts(joints_of(subject), subject.supports)
  parts.map(part => "{part.start.numerator}-{part.end.numerator}").join(" ")
}

expect loose("") == "0-10"
expect loose("pin at 0") == "0-10"
expect loose("pin at 5; point 1 at 0; point 1 at 10") == "0-10"  // It balances, but isn't held.
expect loose("pin at 0; roller at 10; hinge at 5") == "0-5 5-10"
expect loose("fixed at 0; hinge at 5") == "5-10"
expect loose("fixed at 0; hinge at 5; pin at 5") == "5-10"
expect loose("fixed at 0; fixed at 10; hinge at 2; hinge at 4; hinge at 6") == "2-4 4-6"

// Counting the supports isn't enough, since they may all be on one side.
expect loose("pin at 0; pin at 1; pin at 2; pin at 3; hinge at 5") == "5-10"

expect loose("fixed at 4") == ""
expect loose("spring 1 at 0; spring 1 at 1") == ""
expect loose("pin at 0; pin at 5; hinge at 5; pin at 10") == ""
expect loose("fixed at 0; fixed at 10; hinge at 2; hinge at 4") == ""
expect loose("pin at 1; hinge at 2; pin at 3; hinge at 4; pin at 5; hinge at 6; fixed at 10") == ""
expect loose("fixed at 0; hinge at 2; pin at 3; hinge at 4; pin at 5; hinge at 6; pin at 7") == ""

// What holds one part of a chain, between its joints.
type Inside = nothing | pin | spring | two_pins | fixed

data Link { inside: Inside, is_start_propped: Bool, offset: Positive }
type End = free | pinned | fixed

// Each part is 5 long.
fn chain(links: [Link], left: End, right: End) -> Beam {
  length = 5 * links.size
  var lines: List<Text> = ["length {length}", "spread 1 to 2 from 0 to {length}"]
  for (end, x) in [(left, 0), (right, length)] {
    if end is :pinned { lines.push("pin at {x}") }
    if end is :fixed { lines.push("fixed at {x}") }
  }

  for i, link in links {
    x = 5 * i + link.offset
    if i > 0 { lines.push("hinge at {5 * i}") }
    if i > 0 and link.is_start_propped { lines.push("roller at {5 * i}") }
    match link.inside {
      :nothing => {}
      :pin | :fixed => lines.push("{link.inside} at {x}")
      :spring => lines.push("spring 2 at {x}")
      :two_pins => lines.push("pin at {x}; pin at {x}.5")
    }
  }

  beam_of(lines.join(";"))
}

fn rank(take rows: List<List<Ratio>>) -> Int {
  var count = 0
  while rows.pop() is some(pivot) {
    column = pivot.find_where(entry => not entry.is_zero()) else continue
    count += 1
    for edit row in rows {
      if row[column].is_zero() { continue }
      factor = row[column].div(pivot[column])
      for i, entry in pivot { row[i] = row[i].sub(entry.mul(factor)) }
    }
  }

  count
}

// The loose parts by linear algebra alone. Each straight part has a height and a tilt, which each
// support and hinge puts a condition on. A part is held if those conditions settle both.
fn loose_by_rank(subject: Beam) -> List<Stretch> {
  joints = [whole(0)] + subject.hinges + [subject.length]
  count = joints.size - 1
  var rows = List<List<Ratio>>()
  for i, hinge in subject.hinges {
    rows.push(row_of(count, 2 * i, [whole(1), hinge, whole(-1), hinge.neg()]))
  }

  for support in subject.supports {
    part = subject.hinges.count(hinge => hinge.is_below(support.at))
    rows.push(row_of(count, 2 * part, [whole(1), support.at]))
    if support.kind is :fixed { rows.push(row_of(count, 2 * part + 1, [whole(1)])) }
  }

  var found = List<Stretch>()
  for part in 0..count {
    held_still = [row_of(count, 2 * part, [whole(1)]), row_of(count, 2 * part + 1, [whole(1)])]
    if rank(rows + held_still) > rank(rows) {
      found.push(Stretch { start: joints[part], end: joints[part + 1] })
    }
  }

  found
}

fn row_of(parts: Int, from: Int, entries: [Ratio]) -> List<Ratio> {
  List.filled(from, whole(0)) + entries + List.filled(2 * parts - from - entries.size, whole(0))
}

// `solve` checks any answer that it gives, so it's enough that there is one.
fn check_refusal(subject: Beam) {
  parts = loose_by_rank(subject)
  refused = {
    _ = solution.solve(subject)
    List<Stretch>()
  } catch e {
    expect not e.parts.is_empty()
    e.parts
  }

  expect refused == parts
}

fn any_link() -> Link {
  Link { inside: each(:nothing, :pin, :fixed), is_start_propped: each(true, false), offset: 2 }
}

test "every short chain is refused for just the parts that can move, or else solved" {
  first = Link { inside: each(Inside.all), is_start_propped: false, offset: 1 }
  check_refusal(chain([first, any_link(), any_link()], each(End.all), each(End.all)))
}

type Links = List<Link> where 1 <= it.size <= 12

test "so is a long one" (links: Links, left: End, right: End) {
  check_refusal(chain(links, left, right))
}

type Position = Int where 0 <= it <= 11

// Random parts seldom make a long row of seesaws, which has to pass stillness all the way along.
test "so is a row of twelve seesaws, with up to two of them changed" (
  changes: [(Position, Link); 2],
  left: End,
  right: End,
) {
  var links =
    List.filled_by(12, i => Link { inside: :pin, is_start_propped: false, offset: 1 + i % 4 })

  for (at, link) in changes { links[at] = link }
  check_refusal(chain(links, left, right))
}
