// The submission table, as the page lists it and as it's downloaded.
import csv
import fields
import zone
import ./julian { JulianDate, is_julian_date_of, julian_date }
import ./magnitudes { Magnitude, Reading }
import ./notes { NoteId }
import ./reduction { Point, Reduction, points_in }

pub type Kind = estimate | mean | limit

pub data Entry {
  star: Text,
  julian_date: JulianDate,
  universal_time: Text,
  // A limit's text begins with <, so a spreadsheet can't average it either.
  magnitude: Text,
  sorts_as: Magnitude,
  was: Text,
  kind: Kind,
  estimates: Int,
  observer: Text,
  comparisons: Text,
  remarks: Text,
  editions: Text,
  line: Int,
  place: Int,
  is_doubted: Bool,
}

pub Entry is fields.Fields

pub fn Entry.id(self) -> NoteId { NoteId { line: @line, place: @place } }

pub fn universal_text(moment: Moment) -> Text { zone.format("%F %H:%M", moment) }

// Only a limit is written with a <.
pub spec fn spells(text: Str, reading: Reading) -> Bool {
  match reading {
    :measured(magnitude) => text == "{magnitude}"
    :fainter_than(limit) => text == "<{limit}"
  }
}

// The entry gives the point's own figures.
pub spec fn describes(entry: Entry, point: Point) -> Bool {
  (row, first) = (point.row, point.row.sitting.notes[0])
  (entry.star, entry.observer, entry.line) == (first.star, first.observer, first.line)
    and entry.place == first.place
    and is_julian_date_of(entry.julian_date, row.moment)
    and spells(entry.magnitude, row.reading)
    and entry.sorts_as == row.reading.magnitude()
    and (if point.was is some(was) { spells(entry.was, was) } else { entry.was.is_empty() })
    and entry.was.is_empty() == (point.was is none)
    and (entry.kind == :limit) == (row.reading is :fainter_than(_))
    and (entry.kind == :mean) == (row.reading is :measured(_) and row.sitting.notes.size > 1)
    and entry.estimates == row.sitting.notes.size
}

fn entry_of(point: Point) -> Entry {
  claim describes(result, point)

  row = point.row
  notes = row.sitting.notes
  remarks = Map.of(notes, note => (note.line, note.remark))
  Entry {
    star: row.star(),
    julian_date: julian_date(row.moment),
    universal_time: universal_text(row.moment),
    magnitude: row.reading.text(),
    sorts_as: row.reading.magnitude(),
    was: point.was?.text() else "",
    kind: if row.is_limit() { :limit } else if notes.size > 1 { :mean } else { :estimate },
    estimates: notes.size,
    observer: row.observer(),
    comparisons: notes.map(note => note.comparison.text()).join(" / "),
    remarks: remarks.values().filter(it => not it.is_empty()).join(" / "),
    editions: Set.of(notes.map(note => note.edition)).keys().join(" / "),
    line: row.line(),
    place: row.id().place,
    is_doubted: not point.doubts.is_empty(),
  }
}

pub fn entries_of(reduced: Reduction) -> List<Entry> {
  spec points = points_in(reduced.curves)
  claim result.size == points.size
  claim every i, entry in result { describes(entry, points[i]) }

  reduced.curves.flat_map(curve => curve.points.map(entry_of))
}

// The entries that a revision changed.
pub fn changed_among(entries: [Entry]) -> List<Entry> {
  entries.filter(it => not it.was.is_empty())
}

pub fn csv_text(entries: [Entry]) -> Text {
  var writer = csv.Writer.for_people(',')
  writer.write_row([
    "Star", "JD", "UT", "Magnitude", "Was", "Estimates", "Observer", "Notes", "Remarks", "Edition",
  ])
  for it in entries {
    writer.write_row([
      it.star, "{it.julian_date}", it.universal_time, it.magnitude, it.was, "{it.estimates}",
      it.observer, it.comparisons, it.remarks, it.editions,
    ])
  }

  // Without the byte-order mark, Excel garbles a name such as χ Cyg.
  "\u{feff}{writer.take_text()}"
}
