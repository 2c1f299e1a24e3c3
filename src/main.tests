// These tests run the real main on a simulated machine.
import tasks
import server/scenarios { CommandResult, run_command }
import ./samples { Moduli, Plan, beam_of }
import ./stiffness_method

const propped: Str =
  "units kN m\nlength 8\nstiffness 1\nfixed at 0\nroller at 8\nspread 1 from 0 to 8"

fn with_tool(scene: fn()) {
  scenarios.run(main, autostart: false, files: [("propped", propped)], scene)
}

fn refusal(message: Str) -> CommandResult {
  CommandResult { exit_code: 1, stderr: "beams: {message}\n" }
}

test "a beam is read from a file or from standard input" with scenarios {
  with_tool(() => {
    from_file = run_command("propped")
    expect from_file.exit_code == 0 and from_file.stderr == ""
    expect from_file.stdout.contains("""
        A at x = 0  5 kN up
                    and a moment of 8 kN m anticlockwise
        B at x = 8  3 kN up
      """)
    expect run_command("", input: propped) == from_file
    expect run_command("-", input: propped) == from_file
  })
}

test "a beam that's refused gets a reason and no answers" with scenarios {
  with_tool(() => {
    expect run_command("", input: "{propped}\npoint 1 at 9")
      == refusal("line 7: 9 is off the beam, which runs from 0 to 8")
    expect run_command("", input: "") == refusal("the beam needs a length, such as 'length 10'")
    swings = refusal(
      "the beam could swing freely from x = 2 to 5 and from x = 5 to 8. "
        + "It needs another support there, or one that's fixed"
    )
    expect run_command("", input: "{propped}\nhinge at 2\nhinge at 5") == swings

    // The only load is on the part that's held.
    chain = "length 8\nstiffness 1\nfixed at 0\nhinge at 2\nhinge at 5\nroller at 8\n"
    expect run_command("", input: "{chain}point 1 at 1\n") == swings
  })
}

test "a comment doesn't swallow the load on the next line" with scenarios {
  with_tool(() => {
    crates = "point 5 at 2  # a crate\u{2028}point 7 at 3  # another\rpoint 8 at 4"
    report = run_command("", input: "length 10\nstiffness 1\npin at 0\npin at 10\n{crates}").stdout
    expect report.contains("  A at x = 0   13.7 up\n  B at x = 10  6.3 up\n")
  })
}

test "a missing file exits with 2, and the help shows how to describe a beam" with scenarios {
  with_tool(() => {
    expect run_command("missing.beam")
      == CommandResult { exit_code: 2, stderr: "beams: \"missing.beam\": no such file or folder\n" }
    expect run_command("--help").stdout.contains("\nspread 2 from 0 to 6  ")
    expect run_command("--help").stdout.contains("\nmodulus 0.0004  ")
    expect run_command("--help").stdout.contains("\nask at 3  ")
    expect run_command("--help").stdout.contains("\nlimit 360  ")
  })
}

const example: Str = embed "../examples/propped.beam"
const example_report: Str = embed "../examples/propped.txt"

test "the example's whole report" with scenarios {
  with_tool(() => {
    expect run_command("", input: example) == CommandResult { stdout: example_report }
  })
}

const readme: Str = embed "../README.md"

fn readme_between(start: Str, end: Str) -> Str {
  rest = readme.cut_text(start).1 else panic("README.md has no {start}")
  rest.cut_text(end).0
}

test "README.md's example prints what it shows" with scenarios {
  with_tool(() => {
    expect run_command("--answers", input: readme_between("tmp/main --answers <<END\n", "END\n"))
      == CommandResult { stdout: readme_between("```text\n", "```") }
  })
}

fn without_working(report: Str) -> Text {
  (before, some(rest)) = report.cut_text("Step 1. ") else return report
  "{before}Support forces\n{rest.cut_text("Support forces\n").1 else panic("they follow")}"
}

test "--answers goes before or after the file, and is in the help" with scenarios {
  with_tool(() => {
    answers = CommandResult { stdout: without_working(run_command("propped").stdout) }
    expect run_command("--answers propped") == answers
    expect run_command("propped --answers") == answers
    expect run_command("--answers x") == run_command("x")
    expect run_command("--help").stdout.contains("--answers")
  })
}

test "--answers leaves out the working, and changes nothing else" (plan: Plan) with scenarios {
  with_tool(() => {
    full = run_command("", input: plan.text())
    expect run_command("--answers", input: plan.text())
      == CommandResult { ..full, stdout: without_working(full.stdout) }
  })
}

test "any beam that can be described is reported or refused" (plan: Plan) with scenarios {
  with_tool(() => {
    outcome = run_command("", input: plan.text())
    if stiffness_method.outcomes(plan) is none {
      expect outcome.exit_code == 1 and outcome.stdout == ""
      expect outcome.stderr.starts_with("beams: the beam could swing freely from x = ")
    } else {
      expect outcome.exit_code == 0 and outcome.stderr == ""
      expect outcome.stdout.contains("Where bending is greatest")
    }
  })
}

const bridge: Str = embed "../examples/bridge.beam"

// Changes one byte of a description that has every kind of line but `fixed`, or cuts it off there.
test "a damaged description neither crashes nor hangs" (position: u16, new_byte: u8?) {
  var input = copy bridge.bytes
  index = Int(position) % input.size
  if new_byte is some(byte) { input[index] = byte } else { input.truncate(index) }
  _ = tasks.isolated(limits: tasks.Limits { cpu: :total(10s), memory: 1 << 28 }, () => {
    description = beam_file.read(input.utf8_lossy()) catch _ { return 0 }
    solved = solution.solve(description.beam) catch _ { return 0 }
    report.write(solved, description.moduli, description.questions).size
  })
}

// The number on a limit line.
type OneIn = Int where 2 <= it <= 1000

test "ask and limit lines add their own sections, and change nothing else" (
  plan: Plan,
  sixths: [u8; 2],
  limit: OneIn,
) with scenarios {
  with_tool(() => {
    places = sixths.map(each => Int(each) % (2 * plan.thirds_at(plan.last) + 1))
    asks = "ask at {places[0]}/6\n{plan.text()}\nask at {places[1]}/6"
    plain = run_command("", input: plan.text())
    asked = run_command("", input: asks)
    limited = run_command("", input: "limit {limit}\n{plan.text()}")
    both = run_command("", input: "limit {limit}\n{asks}")
    if plain.exit_code != 0 {
      expect asked == plain and limited == plain and both == plain
      return
    }

    verdicts = limited.stdout.strip_prefix(plain.stdout) else ""
    expect asked.stdout.starts_with("{plain.stdout}\nAt chosen places\n")
    expect verdicts.starts_with("\nSag limit of 1 in {limit}\n")
    expect both == CommandResult { stdout: asked.stdout + verdicts }
  })
}

// The report without the modulus's rows, or the section that follows the greatest bending.
fn without_stress(report: Str) -> Text {
  parts = report.split_text("\n\n").list()
  bending =
    parts.find_where(part => part.starts_with("Where bending is greatest\n")) else return report
  expect parts[bending + 1].starts_with("Greatest bending stress\n")
  rows = parts[0].lines().filter(row => not row.starts_with("  modulus  "))
  [rows.join("\n"), parts[1..bending + 1].join("\n\n"), parts[bending + 2..].join("\n\n")].join(
    "\n\n"
  )
}

test "modulus lines add their own rows and section, and change nothing else" (
  plan: Plan,
  drawn: Moduli,
  answers_only: Bool,
) with scenarios {
  with_tool(() => {
    arguments = if answers_only { "--answers" } else { "" }
    lines = "units kN m\n{plan.text()}\nask at 1/6\nlimit 360"
    stressed = run_command(arguments, input: "{drawn.text(beam_of(lines).length)}\n{lines}")
    expect run_command(arguments, input: lines)
      == CommandResult { ..stressed, stdout: without_stress(stressed.stdout) }
  })
}

const keys = embed "../examples/keys/"

fn key_file(wanted: Str) -> Str {
  found = keys.first_where(((name, _)) => name == wanted) else panic("there's no {wanted}")
  found.1.utf8() else panic("it's text")
}

// Each name has a .beam and a .txt, so a file that's missing its partner fails the test.
fn key_names() -> List<Text> {
  Set.of(keys.map(((file, _)) => Text(file.cut_last('.').0))).keys()
}

// A key is a whole report, or one that was made with --answers and so has no working.
test "the owner's answer keys, from a file and from standard input" with scenarios {
  name = each(key_names())
  (described, key) = (key_file("{name}.beam"), key_file("{name}.txt"))
  option = if key.contains("\nStep 1. ") { "" } else { "--answers" }
  scenarios.run(main, autostart: false, files: [("key.beam", described)], () => {
    expect run_command("key.beam {option}") == CommandResult { stdout: key }
    expect run_command(option, input: described) == CommandResult { stdout: key }
  })
}

test "a pasted description may have capitals and any mix of line breaks" with scenarios {
  pasted = "\u{feff}# A lintel\r\nUNITS kN m\r\nLength 6  # clear span\r\n\r\nSTIFFNESS 2E4\r"
    + "Pin at 0 # wall\u{2028}Roller at +6.0\r\npoint 12 at 10/3"
  with_tool(() => {
    expect run_command("--answers -", input: pasted)
      == CommandResult { stdout: key_file("lintel.txt") }
  })
}

test "a question that's a mistake is refused on its line" with scenarios {
  with_tool(() => {
    simple = "length 6\nstiffness 1\npin at 0\nroller at 6"
    expect run_command("", input: "{simple}\nask at 6\nask at 6.5\n")
      == refusal("line 6: 6.5 is off the beam, which runs from 0 to 6")
    expect run_command("--answers", input: "{simple}\nlimit 360\npoint 1 at 2\nlimit 360\n")
      == refusal("line 7: the limit is already given")
  })
}

test "a limit that's written as a fraction or a distance is refused on its line" with scenarios {
  with_tool(() => {
    advice = "the limit has to be above 1, and 1 in 360 is written 'limit 360'"
    (held, load) = ("stiffness 5000\npin at 0\nroller at 6", "spread 40 from 0 to 6")
    for limit in ["1/360", "0.02"] {
      expect run_command("", input: "units kN m\nlength 6\n{held}\n{load}\nlimit {limit}\n")
        == refusal("line 7: {advice}")
    }

    expect run_command("--answers", input: "length 6\nlimit 1\n{held}\npoint 12 at 2\n")
      == refusal("line 2: {advice}")
  })
}

test "a modulus that's a mistake, or covers only part of the beam, is refused" with scenarios {
  with_tool(() => {
    (start, rest) = ("length 6\nstiffness 5000", "pin at 0\nroller at 6\npoint 12 at 2")
    expect run_command("", input: "{start}\nmodulus 0.0004 from 0 to 4\n{rest}\n")
      == refusal("the beam needs a modulus from 4 to 6, since it has one elsewhere")
    expect run_command("", input: "{start}\n{rest}\nmodulus 0\n")
      == refusal("line 6: a modulus has to be above 0")
  })
}

test "the leftmost gap in the stiffness is named, ahead of any in the modulus" with scenarios {
  with_tool(() => {
    gaps = "modulus 1 from 1 to 6\nstiffness 5000 from 0 to 2\nstiffness 5000 from 3 to 5"
    expect run_command("", input: "length 6\n{gaps}\npin at 0\nroller at 6\n") == refusal(
      "the beam needs a stiffness (EI) from 2 to 3. If it's the same all along, 'stiffness 1' "
        + "gives the right forces on rigid supports"
    )
  })
}
