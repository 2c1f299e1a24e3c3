import ./ratio { fraction, whole }
import ./samples { Plan }

fn between(start: Int, end: Int) -> Stretch { Stretch { start: whole(start), end: whole(end) } }

test "every kind of line is read, in any order" {
  text = """
    \u{feff}# A comment
    Roller at 10  # and another
    hinge at 7
    hinge at 4\r

    spring 500 at 4
    stiffness 3e4 from 2 to 5
    fixed at 0
    pin at 26/3
    point -1.5 at 4
    couple 5 at 10
    spread 2 from 0 to 6
    spread 0 to 4 from 6 to 10
    ask at 10
    limit 360
    ask at 3
    ask at 6/2
    stiffness 100
    modulus 6 from 1 to 5
    modulus 4
    units kN m
    length 10
    """
  expect read(text).questions
    == Questions { places: [whole(3), whole(10)], limit: Limit.of(whole(360)) }
  expect read(text).moduli == [
    Zone { stretch: between(0, 1), value: whole(4) },
    Zone { stretch: between(1, 5), value: whole(6) },
    Zone { stretch: between(5, 10), value: whole(4) },
  ]
  expect read(text).beam == Beam {
    length: whole(10),
    units: Units { force: "kN", length: "m" },
    stiffnesses: [
      Zone { stretch: between(0, 2), value: whole(100) },
      Zone { stretch: between(2, 5), value: whole(30_000) },
      Zone { stretch: between(5, 10), value: whole(100) },
    ],
    supports: [
      Support { at: whole(0), kind: :fixed },
      Support { at: whole(4), kind: :spring(whole(500)) },
      Support { at: fraction(26, 3), kind: :pin },
      Support { at: whole(10), kind: :roller },
    ],
    hinges: [whole(4), whole(7)],
    loads: [
      :point(Lump { size: fraction(-3, 2), at: whole(4) }),
      :couple(Lump { size: whole(5), at: whole(10) }),
      :spread(Spread { stretch: between(0, 6), first: whole(2), last: whole(2) }),
      :spread(Spread { stretch: between(6, 10), first: whole(0), last: whole(4) }),
    ],
  }
}

// What's said about these lines, which are separated by semicolons.
fn mistake_in(lines: Str) -> Text {
  _ = read(lines.replace(";", "\n")) catch e { return "{e.line else 0}: {e.message}" }
  "accepted"
}

test "a mistake is reported with its line" {
  (lines, start) = each(
    ("", "0: the beam needs a length"),
    ("length 4", "0: the beam needs a stiffness (EI) from 0 to 4."),
    ("length 4; stiffness 1 from 0 to 3", "0: the beam needs a stiffness (EI) from 3 to 4."),
    ("length 0", "1: the length has to be above 0"),
    ("length 4; length 4", "2: the length is already given"),
    ("length 4; units N m; units N mm", "3: the units are already given"),
    ("length 4; stiffness 1; stiffness 2", "3: the whole beam's stiffness is already given"),
    ("length 4; stiffness -1", "2: a stiffness has to be above 0"),
    ("length 4; stiffness 0 from 0 to 4", "2: a stiffness has to be above 0"),
    ("length 4; stiffness 1 from 0 to 5", "2: 5 is off the beam"),
    ("length 4; stiffness 1 from 1 to 2; stiffness 2 from 0 to 3", "3: part of this stretch"),
    ("length 4; spring 0 at 1", "2: a spring's stiffness has to be above 0"),
    ("length 4;; wall at 0", "3: 'wall' isn't one of the words"),
    ("length 4; pin 0", "2: write this line like 'pin at 0'"),
    ("length 4; point 5kN at 1", "2: '5kN' isn't a number"),
    ("pin at 4.5; length 4", "1: 4.5 is off the beam, which runs from 0 to 4"),
    ("length 4; point 1 at -1", "2: -1 is off the beam"),
    ("length 4; spread 1 from 0 to 5", "2: 5 is off the beam"),
    ("length 4; spread 1 from 2 to 2", "2: 'from' has to be left of 'to'"),
    ("length 4; pin at 2; spring 1 at 4/2", "3: there's already a support there"),
    ("length 4; hinge at 2; hinge at 2.0", "3: there's already a hinge there"),
    ("length 4; hinge at 0", "2: a hinge joins two parts"),
    ("length 4; hinge at 4", "2: a hinge joins two parts"),
    ("length 4; hinge at 2; fixed at 2", "3: a fixed support can't be at a hinge"),
    ("length 4; fixed at 2; hinge at 2", "3: a fixed support can't be at a hinge"),
    ("length 4; hinge at 2; couple 1 at 2", "3: a couple can't be at a hinge"),
    ("length 4; couple 1 at 2; hinge at 2", "3: a couple can't be at a hinge"),
    ("ask at 4.5; length 4", "1: 4.5 is off the beam"),
    ("length 4; ask at 0; ask at -1e-99", "3: -0.000"),
    ("length 4; limit 0", "2: the limit has to be above 1"),
    ("length 4; limit -360", "2: the limit has to be above 1"),
    ("length 4; limit 360/360", "2: the limit has to be above 1"),
    ("length 4; stiffness 1; limit 1.{"0".repeat(60)}1", "accepted"),
    ("limit 360; length 4; limit 360", "3: the limit is already given"),
    ("length 4; limit 1 in 360", "2: write this line like 'limit 360'"),
    ("length 4; ask 3", "2: write this line like 'ask at 3'"),
    ("length 4; stiffness 1 from 0 to 2; stiffness 2 from 2 to 4", "accepted"),
  )
  expect mistake_in(lines).starts_with(start)
}

test "a modulus has the same mistakes as a stiffness, but may be left out" {
  (lines, start) = each(
    ("", "accepted"),
    ("modulus 0", "3: a modulus has to be above 0"),
    ("modulus -1 from 0 to 4", "3: a modulus has to be above 0"),
    ("modulus 1; modulus 1", "4: the whole beam's modulus is already given"),
    ("modulus 1 from 0 to 5", "3: 5 is off the beam"),
    ("modulus 1 from -1 to 4", "3: -1 is off the beam"),
    ("modulus 1 from 3 to 1", "3: 'from' has to be left of 'to'"),
    (
      "modulus 1 from 1 to 2; modulus 2 from 0 to 3",
      "4: part of this stretch already has a modulus",
    ),
    ("modulus 1 at 2", "3: write this line like 'modulus 0.0004' or"),
    ("modulus 1 from 0 to 3", "0: the beam needs a modulus from 3 to 4,"),
    ("modulus 1 from 1 to 3", "0: the beam needs a modulus from 0 to 1,"),
    ("modulus 1 from 2 to 4; modulus 1 from 0 to 1", "0: the beam needs a modulus from 1 to 2,"),
    ("modulus 1 from 2 to 4; modulus 2 from 0 to 2", "accepted"),
    ("modulus 1 from 0 to 4; modulus 2; stiffness 2 from 1 to 3", "accepted"),
  )
  expect mistake_in("length 4; stiffness 1; {lines}").starts_with(start)
}

// Every way that Unicode has to end a line.
table LineEnd  | text: Str {
  lf           | "\n"
  cr_lf        | "\r\n"
  cr           | "\r"
  vertical_tab | "\u{b}"
  form_feed    | "\u{c}"
  next_line    | "\u{85}"
  line_break   | "\u{2028}"
  paragraph    | "\u{2029}"
}

// What may stand between the words of one line and those of the next.
data Gap { has_comment: Bool, end: LineEnd }

fn laid_out(lines: [Str], gaps: [Gap; 8]) -> Text {
  var text = ""
  for i, line in lines {
    gap = gaps[i % gaps.size]
    text.add("{line}{if gap.has_comment { " # point 9 at 0" } else { "" }}{gap.end.text}")
  }

  text
}

test "each line counts once, whatever ends it and whether or not it has a comment" (
  plan: Plan,
  gaps: [Gap; 8],
) {
  plain = plan.text()
  lines = plain.lines()
  expect read(laid_out(lines, gaps)) == read(plain)
  expect mistake_in(laid_out(lines, gaps) + "wall at 0").starts_with("{lines.size + 1}: 'wall'")
}
