// Finds the rows that deserve a second look. A doubt is only advice, and never changes a row.
import ./charts { Catalog }
import ./magnitudes { Magnitude, mean }
import ./notes { Note }
import ./rows { Row, magnitude_of, reading_of }

pub type Doubt =
  | too_bright(by: Magnitude)
  | too_faint(by: Magnitude)
  | should_have_been_seen(by: Magnitude)
  | scattered(spread: Magnitude)
  | out_of_order(first: Text, second: Text)
  | in_daytime(line: Int)
  | repeated(line: Int, original: Int)
  | backward(line: Int, above: Int)

pub fn Doubt.text(self) -> Text {
  match self {
    :too_bright(by) => "Brighter than the nights around it, by {by}."
    :too_faint(by) => "Fainter than the nights around it, by {by}."
    :should_have_been_seen(by) => "Not seen, though nearby nights are {by} brighter."
    :scattered(spread) => "Its estimates disagree by {spread}."
    :out_of_order(first, second) => "{first} is written as the brighter star, but {second} is."
    :in_daytime(line) => "Line {line} falls in the daytime. Was it written on a 12-hour clock?"
    :repeated(line, original) => "Line {line} repeats line {original}. Was it pasted twice?"
    :backward(line, above) =>
      "Line {line} is earlier than line {above}. Was it made on a later date?"
  }
}

// A row is compared with this many measurements on each side, if they're within reach.
const neighbors_each_side = 3
const reach = 24h * 20

fn median(rows: [Row]) -> Magnitude? {
  if rows.is_empty() { return none }
  sorted = rows.map(row => row.reading.magnitude()).sorted()
  mean([sorted[(sorted.size - 1) / 2], sorted[sorted.size / 2]])
}

// A star that's rising or fading fast lies between its two sides, so only a row that's beyond both
// is a stray. Where there's just one side to go by, it gets twice the room.
fn stray(row: Row, before: [Row], after: [Row], tolerance: Magnitude) -> Doubt? {
  if before.size + after.size < neighbors_each_side { return none }
  sides = [median(before), median(after)].filter_map(side => side)
  room = if sides.size == 2 { tolerance } else { tolerance * 2 }
  brighter_by = (try sides.min()) - row.reading.magnitude()
  fainter_by = row.reading.magnitude() - (try sides.max())

  if row.is_limit() {
    if fainter_by > room { return :should_have_been_seen(fainter_by) }
  } else if fainter_by > room {
    return :too_faint(fainter_by)
  } else if brighter_by > room {
    return :too_bright(brighter_by)
  }

  none
}

// From the line of each note whose time goes backward to the line of the note above it.
pub type Backsteps = Map<Int, Int>

// Takes all the notes in the order that they were written, since the one above may be of any star.
pub fn backsteps_in(notes: [Note]) -> Backsteps {
  kept = notes.filter(note => not note.is_set_aside)
  var backsteps = Backsteps()
  for at in 1..kept.size {
    (above, note) = (kept[at - 1], kept[at])
    is_one_night = note.timing.date == above.timing.date and note.heading_line == above.heading_line
    if is_one_night and note.timing.moment < above.timing.moment {
      backsteps[note.line] = above.line
    }
  }

  backsteps
}

fn own_doubts(
  row: Row,
  catalog: Catalog,
  tolerance: Magnitude,
  backsteps: Backsteps,
) -> List<Doubt> {
  var doubts = List<Doubt>()
  magnitudes = row.sitting.notes.map(note => reading_of(note, catalog).magnitude()).sorted()
  spread = magnitudes[magnitudes.size - 1] - magnitudes[0]
  if spread > tolerance { doubts.push(:scattered(spread)) }

  for note in row.sitting.notes {
    if note.timing.keeping == :evening and note.timing.wall.time.hour is 8..=13 {
      doubts.push(:in_daytime(note.line))
    }

    if backsteps.get(note.line) is some(above) { doubts.push(:backward(note.line, above)) }

    :between(it) = note.comparison else continue
    is_reversed = magnitude_of(it.first, note, catalog) > magnitude_of(it.second, note, catalog)
    if is_reversed { doubts.push(:out_of_order(it.first, it.second)) }
  }

  doubts
}

// The line on which each observer first wrote each estimate for each moment.
type Originals = Map<(Text, Moment, Text), Int>

fn repeats(row: Row, edit originals: Originals) -> List<Doubt> {
  var doubts = List<Doubt>()
  for note in row.sitting.notes {
    original = originals.get_or_insert(
      (note.observer, note.timing.moment, note.comparison.text()),
      note.line,
    )
    if original != note.line { doubts.push(:repeated(note.line, original)) }
  }

  doubts
}

// Takes one variable's rows in order of time, and returns the doubts about each.
pub fn doubts_about(
  rows: [Row],
  catalog: Catalog,
  tolerance: Magnitude,
  backsteps: Backsteps,
) -> List<List<Doubt>> {
  measured = rows.filter(row => not row.is_limit())
  var all = List<List<Doubt>>(), passed = 0, originals = Originals()
  for row in rows {
    before = measured[max(0, passed - neighbors_each_side)..passed]
    if not row.is_limit() { passed += 1 }
    after = measured[passed..min(measured.size, passed + neighbors_each_side)]
    near_before = before[before.partition_point(other => row.moment - other.moment > reach)..]
    near_after = after[..after.partition_point(other => other.moment - row.moment <= reach)]

    var doubts = own_doubts(row, catalog, tolerance, backsteps) + repeats(row, edit originals)
    if stray(row, near_before, near_after, tolerance) is some(doubt) { doubts.push(doubt) }

    // Several of a row's estimates can raise the same doubt, as those on one line do.
    all.push(if doubts.size > 1 { Set.of(doubts).keys() } else { doubts })
  }

  all
}
