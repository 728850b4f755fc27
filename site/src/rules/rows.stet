// Turns notes and a catalog of comparison stars into the rows of the submission table.
import ./charts { Catalog, StarId }
import ./lemmas { parts_reordered }
import ./magnitudes { Charted, Magnitude, Reading, interpolate, mean, nearest, part_way }
import ./notes { Note, NoteId }
import ./sittings { Sitting, could_not_join, fits, sittings_of }

// Whether the note is written against this comparison star.
pub spec fn names(note: Note, id: StarId) -> Bool {
  id.chart == note.star and id.edition == note.edition and match note.comparison {
    :between(it) => id.label == it.first or id.label == it.second
    :offset(label, _) | :fainter_than(label) => id.label == label
  }
}

pub fn uses(note: Note, id: StarId) -> Bool {
  claim result == names(note, id)

  note.star == id.chart and note.edition == id.edition and note.comparison.labels().has(id.label)
}

pub fn id_of(label: Str, note: Note) -> StarId {
  StarId { chart: note.star, edition: note.edition, label }
}

pub fn is_charted(note: Note, catalog: Catalog) -> Bool {
  claim result == every id: StarId { not names(note, id) or catalog.has(id) }

  note.comparison.labels().all(label => catalog.has(id_of(label, note)))
}

pub fn magnitude_of(label: Str, note: Note, catalog: Catalog) -> Charted {
  catalog.get(id_of(label, note)) else panic("only charted notes are reduced")
}

// The magnitude of the star with this label on the note's own edition of its chart, in hundredths.
spec fn level(label: Str, note: Note, catalog: Catalog) -> Int {
  (catalog.get(StarId { chart: note.star, edition: note.edition, label }) else 0).units
}

// What the shorthand means, in hundredths. A 2 V 3 B is two fifths of the way from A to B, and a
// half rounds fainter.
pub spec fn meaning(note: Note, catalog: Catalog) -> Int {
  match note.comparison {
    :between(it) => {
      (from, to) = (level(it.first, note, catalog), level(it.second, note, catalog))
      part_way(from, to, it.before, it.before + it.after)
    }
    :offset(label, tenths) => level(label, note, catalog) + 10 * tenths
    :fainter_than(label) => level(label, note, catalog)
  }
}

pub fn reading_of(note: Note, catalog: Catalog) -> Reading {
  claim (result is :fainter_than(_)) == (note.comparison is :fainter_than(_))
  claim result.magnitude().units == meaning(note, catalog)

  match note.comparison {
    :between(it) => {
      first = magnitude_of(it.first, note, catalog)
      :measured(interpolate(first, it.before, it.after, magnitude_of(it.second, note, catalog)))
    }
    :offset(label, tenths) =>
      :measured(magnitude_of(label, note, catalog) + Magnitude.units(tenths * 10))
    :fainter_than(label) => :fainter_than(magnitude_of(label, note, catalog))
  }
}

pub data Row { sitting: Sitting, moment: Moment, reading: Reading }

pub fn Row.star(self) -> Str { @sitting.notes[0].star }
pub fn Row.observer(self) -> Str { @sitting.notes[0].observer }
pub fn Row.is_limit(self) -> Bool { @reading is :fainter_than(_) }
pub fn Row.has_line(self, line: Int) -> Bool { @sitting.notes.any(note => note.line == line) }
pub fn Row.has_note(self, id: NoteId) -> Bool { @sitting.notes.any(note => note.id() == id) }

pub fn Row.uses_any(self, ids: [StarId]) -> Bool {
  @sitting.notes.any(note => ids.any(id => uses(note, id)))
}

// A row is known by its first note. Its line won't do, since a limit may share that.
pub fn Row.id(self) -> NoteId { @sitting.notes[0].id() }
pub fn Row.line(self) -> Int { @sitting.notes[0].line }

fn mean_moment(notes: [Note]) -> Moment {
  require notes.size > 0
  claim result.ms() == mean_of(notes.sum(note => note.timing.moment.ms()), notes.size)

  Moment.checked_from_ms(nearest(notes.sum(note => note.timing.moment.ms()), notes.size))
    else panic("a mean of moments is a moment")
}

// To the nearest whole number, with a half rounded up.
spec fn mean_of(sum: Int, count: Int) -> Int {
  require count > 0

  (2 * sum + count).floor_div(2 * count)
}

pub spec fn total(sitting: Sitting, catalog: Catalog) -> Int {
  sitting.notes.sum(note => meaning(note, catalog))
}

// A limit is one note's, at its comparison star's own magnitude. A measurement is the mean of its
// notes, and not one of those is a limit.
pub spec fn reads_as(sitting: Sitting, catalog: Catalog, reading: Reading) -> Bool {
  notes = sitting.notes
  match reading {
    :fainter_than(limit) =>
      notes.size == 1 and notes[0].is_limit() and limit.units == meaning(notes[0], catalog)
    :measured(magnitude) => notes.all(note => not note.is_limit())
      and magnitude.units == mean_of(total(sitting, catalog), notes.size)
  }
}

// In milliseconds.
pub spec fn mean_time(sitting: Sitting) -> Int {
  mean_of(sitting.notes.sum(note => note.timing.moment.ms()), sitting.notes.size)
}

pub fn row_of(sitting: Sitting, catalog: Catalog) -> Row {
  claim identical(result.sitting, sitting)
  claim result.moment.ms() == mean_time(sitting) and reads_as(sitting, catalog, result.reading)

  reading: Reading = if sitting.notes[0].is_limit() {
    reading_of(sitting.notes[0], catalog)
  } else {
    :measured(mean(sitting.notes.map(note => reading_of(note, catalog).magnitude())))
  }

  Row { sitting, moment: mean_moment(sitting.notes), reading }
}

pub spec fn is_on_charted_line(note: Note, notes: [Note], catalog: Catalog) -> Bool {
  every other in notes { other.line != note.line or is_charted(other, catalog) }
}

pub spec fn charted_lines(notes: [Note], catalog: Catalog) -> [Note] {
  notes.filter(note => is_on_charted_line(note, notes, catalog))
}

// The notes on the lines that name no uncharted star, since a line is used whole or not at all.
pub fn on_charted_lines(take notes: List<Note>, catalog: Catalog) -> List<Note> {
  claim identical(result, charted_lines(old notes, catalog))

  var uncharted = Set<Int>()
  for at, note in notes {
    invariant every line: Int {
      uncharted.has(line)
        == any it in notes[..at] { it.line == line and not is_charted(it, catalog) }
    }

    if not is_charted(note, catalog) { uncharted.add(note.line) }
  }

  proof filter_same(
    notes,
    note => not uncharted.has(note.line),
    note => is_on_charted_line(note, notes, catalog),
  )
  notes.retain(note => not uncharted.has(note.line))
  notes
}

pub fn is_usable(note: Note, catalog: Catalog) -> Bool {
  claim result
    == (not note.is_set_aside and every id: StarId { not names(note, id) or catalog.has(id) })

  not note.is_set_aside and is_charted(note, catalog)
}

// Two rows are in order of time, and aren't estimates that should have been combined.
pub spec fn comes_before(earlier: Sitting, later: Sitting, window: Duration) -> Bool {
  mean_time(earlier) <= mean_time(later) and could_not_join(earlier, later, window)
}

// The order doesn't depend on a chart, so no revision can change it.
pub fn sittings_in_order(notes: [Note], window: Duration) -> List<Sitting> {
  require window >= 0s
  claim is_permutation(result, sittings_of(notes, window))
  claim is_permutation(result.flat_map(sitting => sitting.notes), notes)
  claim every i, a in result {
    every j, b in result { j <= i or comes_before(a, b, window) }
  }

  var sittings = sittings_of(notes, window)
  spec unsorted = sittings
  sittings.sort_by(it => (mean_moment(it.notes), it.notes[0].line, it.notes[0].place))
  prove every j in 0..sittings.size {
    every i in 0..j { mean_time(sittings[i]) <= mean_time(sittings[j]) }
  }

  proof parts_reordered(sittings, unsorted, sitting => sitting.notes)
  sittings
}

pub fn rows_of(notes: [Note], catalog: Catalog, window: Duration) -> List<Row> {
  require window >= 0s

  // No note is lost, and none is counted twice.
  claim is_permutation(
    result.flat_map(row => row.sitting.notes),
    notes.filter(note => is_usable(note, catalog)),
  )

  claim every row in result {
    fits(row.sitting, window)
      and row.moment.ms() == mean_time(row.sitting)
      and reads_as(row.sitting, catalog, row.reading)
  }

  claim every i, a in result {
    every j, b in result { j <= i or comes_before(a.sitting, b.sitting, window) }
  }

  sittings = sittings_in_order(notes.filter(note => is_usable(note, catalog)), window)
  rows = sittings.map(sitting => row_of(sitting, catalog))
  proof flat_map_same(rows, row => row.sitting.notes, sittings, sitting => sitting.notes)
  rows
}
