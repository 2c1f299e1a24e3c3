// Draws the beam itself, in the same columns as its charts.
import ./beam { Beam, Load, SupportKind }
import ./chart { column_of, last_column }
import ./notation { exact }
import ./ratio { Ratio }
import ./wording

pub const key: Str = "^ pin   O roller   # fixed   Z spring   o hinge   @ couple"

// Rows of labels. One that would run into another goes on a further row.
type Shelves { rows: List<List<u8>> = [] }

fn Shelves.put(edit self, column: Int, label: Str) {
  start = max(column, 0)
  end = start + label.size
  free = @rows.find_where(row => is_blank(row, start - 1, end + 1))
  if free is none { @rows.push([]) }
  edit row = @rows[free else @rows.size - 1]
  row.grow_to(max(row.size, end), ' ')
  for i, byte in label.bytes { row[start + i] = byte }
}

fn is_blank(row: [u8], start: Int, end: Int) -> Bool {
  for i in start..end {
    if row.get(i) is some(byte) and byte != ' ' { return false }
  }

  true
}

fn Shelves.put_centered(edit self, column: Int, label: Str) {
  @put(column - (label.size - 1) / 2, label)
}

// The words go on whichever side of the symbol has more room.
fn Shelves.put_beside(edit self, column: Int, symbol: Str, words: Str) {
  if column > last_column / 2 and column > words.size {
    @put(column - words.size - 1, "{words} {symbol}")
  } else {
    @put(column, "{symbol} {words}")
  }
}

fn Shelves.lines(self) -> List<Text> { @rows.map(row => row.utf8_lossy()) }

// The loads, the beam and its supports, from the top down.
pub fn draw(subject: Beam) -> List<Text> {
  var loads = Shelves {}, supports = Shelves {}
  for load in subject.loads { put_load(edit loads, load, subject.length) }
  var bar = List.filled(last_column + 1, u8('='))
  for hinge in subject.hinges { bar[column_of(hinge, subject.length)] = 'o' }
  for support in subject.supports {
    supports.put(column_of(support.at, subject.length), symbol(support.kind))
  }

  loads.lines().reversed()
    + [bar.utf8_lossy()]
    + supports.lines()
    + letters(subject)
    + positions(subject)
}

table symbol(kind: SupportKind) -> Str {
  :pin       => "^"
  :roller    => "O"
  :fixed     => "#"
  :spring(_) => "Z"
}

fn put_load(edit shelves: Shelves, load: Load, length: Ratio) {
  match load {
    :point(point) =>
      shelves.put_beside(column_of(point.at, length), arrow(point.size), exact(point.size.abs()))
    :couple(couple) => {
      way = wording.direction(couple.size, "clockwise", "anticlockwise")
      shelves.put_beside(column_of(couple.at, length), "@", exact(couple.size.abs()) + way)
    }
    :spread(spread) => put_spread(edit shelves, spread, length)
  }
}

fn put_spread(edit shelves: Shelves, spread: beam.Spread, length: Ratio) {
  (start, end) = (column_of(spread.stretch.start, length), column_of(spread.stretch.end, length))
  var arrows = ""
  for i in 0..=end - start {
    // Each arrow shows the load's direction in the middle of its share of the stretch.
    share = ratio.fraction(2 * i + 1, 2 * (end - start + 1))
    arrows.add(arrow(spread.first.add(spread.last.sub(spread.first).mul(share))))
  }

  sizes = if spread.first == spread.last {
    exact(spread.first.abs())
  } else {
    "{exact(spread.first)} to {exact(spread.last)}"
  }

  room = arrows.size - sizes.size - 2
  if room < 2 { return shelves.put_beside(start, arrows, sizes) }
  shelves.put(start, "{arrows[..room / 2]} {sizes} {arrows[room / 2 + sizes.size + 2..]}")
}

fn arrow(load: Ratio) -> Text {
  if load.sign() < 0 { "^" } else { "v" }
}

// The supports' letters, to go under a picture.
pub fn letters(subject: Beam) -> List<Text> {
  var shelves = Shelves {}
  for i, support in subject.supports {
    shelves.put(column_of(support.at, subject.length), wording.letter(i))
  }

  shelves.lines()
}

// Where the ends, the supports and the hinges are.
fn positions(subject: Beam) -> List<Text> {
  places =
    subject.supports.map(support => support.at) + subject.hinges + [ratio.zero(), subject.length]
  var shelves = Shelves {}
  for x in ratio.sorted_distinct(places) {
    shelves.put_centered(column_of(x, subject.length), exact(x))
  }

  shelves.lines()
}
