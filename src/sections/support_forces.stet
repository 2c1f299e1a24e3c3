// Writes out what each support does to the beam, which ones pull down, and a check by statics.
import ../answer { Reaction }
import ../audit
import ../beam { Support }
import ../notation { exact }
import ../page { Page }
import ../solution { Solution }
import ../wording { direction, unit, worked }

pub fn write(edit out: Page, solved: Solution) {
  subject = solved.beam
  (force_unit, moment_unit) = (unit(subject, :force), unit(subject, :moment))
  out.heading("Support forces")
  var rows = List<List<Text>>()
  for i, reaction in solved.answer.reactions {
    support = subject.supports[i]
    force = worked(reaction.force.abs(), force_unit) + direction(reaction.force, "up", "down")
    rows.push(["{wording.letter(i)} at x = {exact(support.at)}", force])
    if support.kind is :fixed {
      way = direction(reaction.moment, "clockwise", "anticlockwise")
      rows.push(["", "and a moment of {worked(reaction.moment.abs(), moment_unit)}{way}"])
    }
  }

  out.table(rows)
  out.sentences(pulling_down(subject.supports, solved.answer.reactions).map(i => warning(i)))
  sums = audit.totals(subject, solved.answer.reactions)
  out.paragraph("Check by plain statics, with turning effects taken about the left end:")
  out.table([
    ["loads, down", exact(sums.load_down) + force_unit],
    ["supports, up", exact(sums.support_up) + force_unit],
    ["loads, clockwise", exact(sums.load_clockwise) + moment_unit],
    ["supports, anticlockwise", exact(sums.support_anticlockwise) + moment_unit],
  ])
}

// The supports that the beam would lift off if it only rested on them, from the left.
fn pulling_down(supports: [Support], reactions: [Reaction]) -> List<Size> {
  require supports.size == reactions.size
  claim every i in 0..supports.size {
    result.has(i)
      == (supports[i].kind is :pin | :roller | :spring(_) and reactions[i].force.top() < 0)
  }

  var found = List<Size>()
  for i, support in supports {
    if support.kind is not :fixed and reactions[i].force.sign() < 0 { found.push(i) }
  }

  found
}

fn warning(index: Size) -> Text {
  "Support {wording.letter(index)} pulls down. "
    + "These answers hold only if the beam is fastened to it."
}
