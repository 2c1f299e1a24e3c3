// beams [--answers] [FILE]
//
// Exits with 1 if the beam is refused, 2 if the command line is wrong or the input can't be read,
// and 3 if output was lost.
import cli
import io
import system
import ./beam_file { Mistake }
import ./report
import ./solution { CouldSwing }
import ./wording

// Solves a loaded beam exactly, and shows the working.
//
// Describe the beam in FILE, or on standard input, with lines like these:
//
// length 10
// stiffness 20000              # EI, for the whole beam
// stiffness 40000 from 0 to 4  # or for a stretch of it
// modulus 0.0004               # Z, if you want the greatest bending stress
// modulus 0.0006 from 1 to 5   # or for a stretch of the beam
// units kN m                   # labels for force and length, if you like
// pin at 0                     # also: roller at 6, fixed at 10
// spring 500 at 3              # a support that gives
// hinge at 4
// point 12 at 3                # downward
// spread 2 from 0 to 6         # downward, for each unit of length
// spread 0 to 4 from 0 to 6    # rising from 0 to 4
// couple 5 at 3                # clockwise
// ask at 3                     # give the shear, moment, slope and sag there
// limit 360                    # check each span's sag against 1 in 360
//
// A number may be written as 2.5, 10/3 or 2e4.
data Options {
  file: cli.FileOrDash?,
  answers: Bool,  // leave out the five steps and the diagrams
}

Options is cli.Cli { file as "FILE" }

fn read_input(file: cli.FileOrDash?) -> List<u8> {
  reader = if file is some(named) { io.reader_or_stdin(named.path()) } else { io.stdin() }
  reader.read_all()
}

fn report_error(exit_code: u8, message: Str) -> u8 {
  io.report(exit_code, "beams: {system.unquoted_line(message)}")
}

// Returns the exit code.
fn print(text: Str) -> u8 {
  io.with_stdout(add => add(text)) catch e {
    return report_error(3, "the output is incomplete: {e.text()}")
  }

  0
}

fn explain_mistake(mistake: Mistake) -> Text {
  if mistake.line is some(line) { "line {line}: {mistake.message}" } else { mistake.message }
}

fn explain_swing(swing: CouldSwing) -> Text {
  parts = swing.parts.map(part => wording.stretch(part)).join(" and ")
  "the beam could swing freely {parts}. It needs another support there, or one that's fixed"
}

fn main() -> u8 {
  options = cli.read<Options>("beams", prints_help: false) catch e {
    if e.reason is :help { return print(e.help.map(line => "{line}\n").join("")) }
    return cli.report(e)
  }

  input = read_input(options.file) catch e { return report_error(2, "{e}") }

  // A stray byte does no harm in a comment, and can't pass for a number or a keyword.
  description = beam_file.read(input.utf8_lossy()) catch e {
    return report_error(1, explain_mistake(e))
  }

  solved = solution.solve(description.beam) catch e { return report_error(1, explain_swing(e)) }
  print(
    report.write(
      solved,
      description.moduli,
      description.questions,
      shows_working: not options.answers,
    )
  )
}
