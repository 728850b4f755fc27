// The submission table, as the page lists it and as it's downloaded.
import csv
import fields
import zone
import ./julian { JulianDate, julian_date }
import ./magnitudes { Magnitude }
import ./reduction { Point, Reduction }

pub type Kind = estimate | mean | limit

pub data Entry {
  star: Text,
  julian_date: JulianDate,
  universal_time: Text,
  // A limit's text begins with <, so a spreadsheet can't average it either.
  magnitude: Text,
  sorts_as: Magnitude,
  was: Text,
  kind: Kind,
  estimates: Int,
  observer: Text,
  comparisons: Text,
  remarks: Text,
  line: Int,
  is_doubted: Bool,
}

pub Entry is fields.Fields

pub fn universal_text(moment: Moment) -> Text { zone.format("%F %H:%M", moment) }

fn entry_of(point: Point) -> Entry {
  row = point.row
  notes = row.sitting.notes
  Entry {
    star: row.star(),
    julian_date: julian_date(row.moment),
    universal_time: universal_text(row.moment),
    magnitude: row.reading.text(),
    sorts_as: row.reading.magnitude(),
    was: point.was?.text() else "",
    kind: if row.is_limit() { :limit } else if notes.size > 1 { :mean } else { :estimate },
    estimates: notes.size,
    observer: row.observer(),
    comparisons: notes.map(note => note.comparison.text()).join(" / "),
    remarks: notes.map(note => note.remark).filter(it => not it.is_empty()).join(" / "),
    line: row.line(),
    is_doubted: not point.doubts.is_empty(),
  }
}

pub fn entries_of(reduced: Reduction) -> List<Entry> {
  reduced.curves.flat_map(curve => curve.points.map(entry_of))
}

pub fn csv_text(entries: [Entry]) -> Text {
  var writer = csv.Writer.for_people(',')
  writer.write_row([
    "Star", "JD", "UT", "Magnitude", "Was", "Estimates", "Observer", "Notes", "Remarks",
  ])
  for it in entries {
    writer.write_row([
      it.star, "{it.julian_date}", it.universal_time, it.magnitude, it.was, "{it.estimates}",
      it.observer, it.comparisons, it.remarks,
    ])
  }

  // Without the byte-order mark, Excel garbles a name such as χ Cyg.
  "\u{feff}{writer.take_text()}"
}
