// Beams for the tests of several modules.
import ./beam { Beam, Lump, Spread, Stretch, Support, Zone }
import ./beam_file { Description }
import ./ratio { Ratio }
import ./reading
import ./report
import ./solution

// Reads a beam from lines that are separated by semicolons. Its stiffness is 1 unless they give
// one.
pub fn beam_of(lines: Str) -> Beam { description_of(lines).beam }

pub fn description_of(lines: Str) -> Description {
  stiffness = if lines.contains("stiffness") { "" } else { "\nstiffness 1" }
  beam_file.read(lines.replace(";", "\n") + stiffness) catch e { panic("{e.message}") }
}

// The report on those lines, without its working, or none if the beam could swing.
pub fn answers_to(lines: Str) -> Text? {
  description = description_of(lines)
  solved = solution.solve(description.beam) catch _ { return none }
  report.write(solved, description.moduli, description.questions, shows_working: false)
}

// One section of those answers, which has no lines if it's left out.
pub fn section_of(lines: Str, title: Str) -> List<Text> {
  reading.section(answers_to(lines) else panic("it's stable"), title)
}

// The same on one line, with one space between its words.
pub fn words_of(lines: Str, title: Str) -> Text {
  section_of(lines, title).join(" ").words().list().join(" ")
}

pub type Small = Int where -4 <= it <= 4
pub type Positive = Int where 1 <= it <= 4
pub type Exponent = Int where -9 <= it <= 9
pub type Holder = nothing | pin | roller | fixed | spring(Positive)

// A place on a generated beam. The last three fields describe the span to its right.
pub data Station {
  holder: Holder,
  wants_hinge: Bool,
  point: Small,
  couple: Small,
  thirds_to_next: Positive,
  stiffness: Positive,
  spread: (Small, Small),
}

// A generated beam. `overall` is a spread load on all of it, on top of each span's own.
pub data Plan { stations: [Station; 5], last: Positive, overall: Small }

// What a report should call a plan's supports, from the left.
pub const letters: [Str] = ["A", "B", "C", "D", "E"]

pub fn Plan.thirds_at(self, i: Int) -> Int { @stations[..i].sum(each => Int(each.thirds_to_next)) }

// A hinge is left out wherever a description can't have one.
pub fn Plan.has_hinge(self, i: Int) -> Bool {
  0 < i < @last and @stations[i].wants_hinge and @stations[i].holder is not :fixed
}

pub fn Plan.couple_at(self, i: Int) -> Int {
  if @has_hinge(i) { 0 } else { @stations[i].couple }
}

// Every load is multiplied by 10^`exponent`.
pub fn Plan.text(self, exponent: Exponent = 0) -> Text {
  scale = if exponent == 0 { "" } else { "e{exponent}" }
  length = "{@thirds_at(@last)}/3"
  var lines: List<Text> = ["length {length}", "spread {@overall}{scale} from 0 to {length}"]
  for i, station in @stations[..@last + 1] {
    x = "{@thirds_at(i)}/3"
    match station.holder {
      :nothing => {}
      :pin | :roller | :fixed => lines.push("{station.holder} at {x}")
      :spring(rate) => lines.push("spring {rate} at {x}")
    }

    if @has_hinge(i) { lines.push("hinge at {x}") }
    if station.point != 0 { lines.push("point {station.point}{scale} at {x}") }
    if @couple_at(i) != 0 { lines.push("couple {station.couple}{scale} at {x}") }
    if i < @last {
      span = "from {x} to {@thirds_at(i + 1)}/3"
      lines.push("stiffness {station.stiffness} {span}")
      lines.push("spread {station.spread.0}{scale} to {station.spread.1}{scale} {span}")
    }
  }

  lines.join("\n")
}

// Generated moduli: one for the whole beam, and perhaps another for each twelfth of it.
pub data Moduli { usual: Positive, twelfths: [Positive?; 12] }

// Every modulus is multiplied by 10^`exponent`.
pub fn Moduli.text(self, length: Ratio, exponent: Exponent = 0) -> Text {
  var lines: List<Text> = ["modulus {@usual}e{exponent}"]
  for i, own in @twelfths {
    size = own else continue
    (start, end) = (twelfths_of(length, i), twelfths_of(length, i + 1))
    lines.push("modulus {size}e{exponent} from {start} to {end}")
  }

  lines.join("\n")
}

fn twelfths_of(length: Ratio, count: Int) -> Text {
  "{length.numerator.mul_int(count)}/{length.denominator.mul_int(12)}"
}

// Each span and overhang, from the left, with the name that a report should give it.
pub fn named_spans(subject: Beam) -> List<(Text, Stretch)> {
  places = subject.supports.map(support => support.at)
  beam.stretches_between(places + [ratio.zero(), subject.length]).map(stretch => {
    (left, right) = (places.find(stretch.start), places.find(stretch.end))
    name = match (left.map(i => Char(u8(65 + i))), right.map(i => Char(u8(65 + i)))) {
      (some(first), some(second)) => "span {first} to {second}"
      (none, some(outer)) => "overhang left of {outer}"
      (some(outer), none) => "overhang right of {outer}"
      (none, none) => panic("the beam has a support")
    }

    (name, stretch)
  })
}

// A beam drawn at random hardly ever has two peaks that tie. One that's made of two halves does.
pub type Pairing =
  | mirrored  // each peak has a twin
  | opposed   // the mirror image is loaded the other way, so sagging ties with hogging
  | nudged    // mirrored but for one tiny load, so the twins differ by a hair

// The plan's beam, joined at its right end to its mirror image.
pub fn Plan.paired(self, pairing: Pairing) -> Beam {
  half = beam_of(@text())
  length = half.length.add(half.length)
  sign = ratio.whole(if pairing is :opposed { -1 } else { 1 })
  var whole = Beam { ..half, length }
  for zone in reverse half.stiffnesses {
    whole.stiffnesses.push(Zone { ..zone, stretch: mirror(zone.stretch, length) })
  }

  for support in reverse half.supports {
    if support.at != half.length {
      whole.supports.push(Support { ..support, at: length.sub(support.at) })
    }
  }

  for hinge in reverse half.hinges { whole.hinges.push(length.sub(hinge)) }
  for load in half.loads {
    whole.loads.push(match load {
      :point(point) => :point(Lump { size: point.size.mul(sign), at: length.sub(point.at) })
      :couple(couple) =>
        :couple(Lump { size: couple.size.mul(sign).neg(), at: length.sub(couple.at) })
      :spread(spread) => :spread(Spread {
        stretch: mirror(spread.stretch, length),
        first: spread.last.mul(sign),
        last: spread.first.mul(sign),
      })
    })
  }

  if pairing is :nudged {
    tiny = ratio.fraction(1, 1 << 40).mul(ratio.fraction(1, 1 << 40))
    whole.loads.push(:point(Lump { size: tiny, at: ratio.fraction(1, 6) }))
  }

  whole
}

fn mirror(stretch: Stretch, length: Ratio) -> Stretch {
  Stretch { start: length.sub(stretch.end), end: length.sub(stretch.start) }
}
