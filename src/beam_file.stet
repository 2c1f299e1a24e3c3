// Reads the text that describes a beam, and refuses any that doesn't describe exactly one.
import printf
import unicode
import ./beam { Beam, Load, Lump, Spread, Stretch, Support, SupportKind, Units, Zone }
import ./notation
import ./ratio { Ratio }
import ./sag_limit { Limit }

// The moduli and the questions are kept apart from the beam, so they can't affect how it's solved.
pub data Description {
  beam: Beam,
  moduli: List<Zone>,  // none at all, or from left to right, covering the beam once
  questions: Questions,
}

pub data Questions {
  places: List<Ratio> = [],  // on the beam, from left to right, and each only once
  limit: Limit? = none,      // a span may move its length divided by this
}

pub data Mistake { line: Int?, message: Text }

// What's wrong with a line, before its number is attached.
type Complaint { message: Text }

table Keyword | example: Str {
  length      | "'length 10'"
  units       | "'units kN m'"
  stiffness   | "'stiffness 20000' or 'stiffness 40000 from 0 to 4'"
  modulus     | "'modulus 0.0004' or 'modulus 0.0006 from 1 to 5'"
  pin         | "'pin at 0'"
  roller      | "'roller at 6'"
  fixed       | "'fixed at 0'"
  spring      | "'spring 500 at 3'"
  hinge       | "'hinge at 4'"
  point       | "'point 12 at 3'"
  couple      | "'couple 5 at 3'"
  spread      | "'spread 2 from 0 to 6' or 'spread 0 to 4 from 0 to 6'"
  ask         | "'ask at 3'"
  limit       | "'limit 360'"
}

// The two numbers that may differ from one stretch of the beam to the next.
type Property = Keyword where it is :stiffness | :modulus

type Entry =
  | length(Ratio)
  | units(Units)
  | property(Property, Ratio, Stretch?)
  | support(Support)
  | hinge(Ratio)
  | load(Load)
  | ask(Ratio)
  | limit(Limit)

pub fn read(text: Str) -> Description {
  var entries = List<(Int, Entry)>()
  for index, line in with_plain_line_ends(text.trim_prefix("\u{feff}")).lines() {
    words = unicode.words(line.cut('#').0)
    if words.is_empty() { continue }
    entry = read_entry(words) catch e { fail Mistake { line: index + 1, message: e.message } }
    entries.push((index + 1, entry))
  }

  lengths = entries.filter_map(((_, entry)) => if entry is :length(n) { some(n) } else { none })
  length = lengths.first() else fail Mistake {
    line: none,
    message: "the beam needs a length, such as {Keyword.length.example}",
  }

  var draft = Draft { length }
  for (line, entry) in entries {
    draft.add(entry) catch e { fail Mistake { line, message: e.message } }
  }

  draft.finish() catch e { fail Mistake { line: none, message: e.message } }
}

// Pasted text may break its lines in any of Unicode's ways, and a comment has to end at each.
fn with_plain_line_ends(text: Str) -> Text {
  var plain = text.replace("\r\n", "\n")
  for other in ["\r", "\u{b}", "\u{c}", "\u{85}", "\u{2028}", "\u{2029}"] {
    plain = plain.replace(other, "\n")
  }

  plain
}

fn complain(message: Str) -> never { fail Complaint { message } }

fn read_entry(words: [Str]) -> Entry {
  keyword = Keyword.from_name(words[0].lower_ascii()) else {
    known = Keyword.all.map(each => Text(each.name)).join(", ")
    complain("{quoted(words[0])} isn't one of the words that start a line: {known}")
  }

  match (keyword, words[1..]) {
    (:length, [length]) => :length(positive(length, "the length"))
    (:units, [force, length]) => :units(Units { force: label(force), length: label(length) })
    (:stiffness | :modulus, [value]) =>
      :property(keyword, positive(value, "a {keyword.name}"), none)
    (:stiffness | :modulus, [value, "from", start, "to", end]) =>
      :property(keyword, positive(value, "a {keyword.name}"), stretch(start, end))
    (:pin, ["at", x]) => support(:pin, x)
    (:roller, ["at", x]) => support(:roller, x)
    (:fixed, ["at", x]) => support(:fixed, x)
    (:spring, [rate, "at", x]) => support(:spring(positive(rate, "a spring's stiffness")), x)
    (:hinge, ["at", x]) => :hinge(number(x))
    (:point, [size, "at", x]) => :load(:point(Lump { size: number(size), at: number(x) }))
    (:couple, [size, "at", x]) => :load(:couple(Lump { size: number(size), at: number(x) }))
    (:spread, [size, "from", start, "to", end]) => spread(size, size, start, end)
    (:spread, [first, "to", last, "from", start, "to", end]) => spread(first, last, start, end)
    (:ask, ["at", x]) => :ask(number(x))
    (:limit, [value]) => :limit(above_one(value))
    else => complain("write this line like {keyword.example}")
  }
}

fn support(kind: SupportKind, at: Str) -> Entry { :support(Support { kind, at: number(at) }) }

fn spread(first: Str, last: Str, start: Str, end: Str) -> Entry {
  :load(:spread(Spread { first: number(first), last: number(last), stretch: stretch(start, end) }))
}

fn stretch(start: Str, end: Str) -> Stretch {
  read = Stretch { start: number(start), end: number(end) }
  if not read.start.is_below(read.end) { complain("'from' has to be left of 'to'") }
  read
}

fn number(word: Str) -> Ratio {
  notation.read(word) else complain("{quoted(word)} isn't a number such as 2.5, 10/3 or 2e4")
}

fn positive(word: Str, what: Str) -> Ratio {
  value = number(word)
  if value.sign() <= 0 { complain("{what} has to be above 0") }
  value
}

fn above_one(word: Str) -> Limit {
  Limit.of(number(word))
    else complain("the limit has to be above 1, and 1 in 360 is written {Keyword.limit.example}")
}

fn label(word: Str) -> Text { printf.replace_control_chars(word) }
fn quoted(word: Str) -> Text { "'{label(word)}'" }

// A beam whose lines are still being added, each checked against those before it.
type Draft {
  length: Ratio,
  has_length_line: Bool = false,
  units: Units? = none,
  stiffness: Profile = Profile { property: :stiffness },
  modulus: Profile = Profile { property: :modulus },
  supports: List<Support> = [],
  hinges: List<Ratio> = [],
  loads: List<Load> = [],
  asked: List<Ratio> = [],
  limit: Limit? = none,
}

fn Draft.add(edit self, entry: Entry) {
  match entry {
    :length(_) => {
      if @has_length_line { complain("the length is already given") }
      @has_length_line = true
    }
    :units(units) => {
      if @units is not none { complain("the units are already given") }
      @units = units
    }
    :property(property, value, part) => {
      if part is some(own) { @check_on_beam([own.start, own.end]) }
      edit profile = if property is :stiffness { @stiffness } else { @modulus }
      profile.add(value, part)
    }
    :support(added) => @add_support(added)
    :hinge(at) => @add_hinge(at)
    :load(load) => @add_load(load)
    :ask(at) => {
      @check_on_beam([at])
      @asked.push(at)
    }
    :limit(limit) => {
      if @limit is not none { complain("the limit is already given") }
      @limit = limit
    }
  }
}

fn Draft.add_support(edit self, added: Support) {
  @check_on_beam([added.at])
  if @supports.any(other => other.at == added.at) { complain("there's already a support there") }
  @supports.push(added)
  @check_hinge_is_clear(added.at)
}

fn Draft.add_hinge(edit self, at: Ratio) {
  @check_on_beam([at])
  if at.is_zero() or at == @length {
    complain("a hinge joins two parts of the beam, so it can't be at an end. Did you mean a pin?")
  }

  if @hinges.has(at) { complain("there's already a hinge there") }
  @hinges.push(at)
  @check_hinge_is_clear(at)
}

fn Draft.add_load(edit self, load: Load) {
  @check_on_beam(load.places())
  @loads.push(load)
  if load is :couple(couple) { @check_hinge_is_clear(couple.at) }
}

fn Draft.check_on_beam(self, places: [Ratio]) {
  for x in places {
    if x.sign() < 0 or @length.is_below(x) {
      complain(
        "{notation.exact(x)} is off the beam, which runs from 0 to {notation.exact(@length)}"
      )
    }
  }
}

// Whatever turns the beam right at a hinge could act on either side, with different answers.
fn Draft.check_hinge_is_clear(self, at: Ratio) {
  if not @hinges.has(at) { return }
  if @supports.any(each => each.at == at and each.kind is :fixed) {
    complain("a fixed support can't be at a hinge, since it isn't clear which side it would hold")
  }

  if @loads.any(load => load is :couple(couple) and couple.at == at) {
    complain("a couple can't be at a hinge, since it isn't clear which side it would turn")
  }
}

fn Draft.finish(self) -> Description {
  stiffnesses = @stiffness.zones(@length)
  moduli = if @modulus.is_empty() { List<Zone>() } else { @modulus.zones(@length) }
  var supports = @supports
  supports.sort_with((a, b) => a.at.is_below(b.at))
  hinges = ratio.sorted_distinct(@hinges)
  Description {
    beam: Beam { length: @length, units: @units, stiffnesses, supports, hinges, loads: @loads },
    moduli,
    questions: Questions { places: ratio.sorted_distinct(@asked), limit: @limit },
  }
}

// What's been given of a property: a value for the whole beam, for stretches of it, or both.
type Profile { property: Property, usual: Ratio? = none, own: List<Zone> = [] }

fn Profile.is_empty(self) -> Bool { @usual is none and @own.is_empty() }

// A value with no stretch is for the whole beam.
fn Profile.add(edit self, value: Ratio, part: Stretch?) {
  added = part else {
    if @usual is not none {
      complain("the whole beam's {@property.name} is already given")
    }

    @usual = value
    return
  }

  if @own.any(other => other.stretch.overlaps(added)) {
    complain("part of this stretch already has a {@property.name} of its own")
  }

  @own.push(Zone { stretch: added, value })
}

// The whole beam, cut wherever a stretch with its own value starts or ends. This complains of the
// leftmost part that has no value.
fn Profile.zones(self, length: Ratio) -> List<Zone> {
  var cuts: List<Ratio> = [ratio.zero(), length]
  for zone in @own { cuts.extend([zone.stretch.start, zone.stretch.end]) }
  beam.stretches_between(cuts).map(part => {
    if @own.first_where(zone => zone.stretch == part) is some(own) { return own }
    Zone { stretch: part, value: @usual else complain(missing(@property, part)) }
  })
}

fn missing(property: Property, part: Stretch) -> Text {
  from_to = "from {notation.exact(part.start)} to {notation.exact(part.end)}"
  if property is :stiffness {
    "the beam needs a stiffness (EI) {from_to}. If it's the same all along, 'stiffness 1' "
      + "gives the right forces on rigid supports"
  } else {
    "the beam needs a modulus {from_to}, since it has one elsewhere"
  }
}
