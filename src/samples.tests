// Beams for the tests of several modules.
import ./beam { Beam }
import ./beam_file

// Reads a beam from lines that are separated by semicolons. Its stiffness is 1 unless they give
// one.
pub fn beam_of(lines: Str) -> Beam {
  stiffness = if lines.contains("stiffness") { "" } else { "\nstiffness 1" }
  beam_file.read(lines.replace(";", "\n") + stiffness) catch e { panic("{e.message}") }
}
