// Each stage's working for one note, as someone would write it out to check it.
import zone
import ./charts { Catalog, Charts }
import ./julian { julian_date }
import ./magnitudes { Magnitude }
import ./nights { is_next_day, time_text }
import ./notes { Note }
import ./rows { magnitude_of, reading_of, uses }
import ./timing { Timing }

pub fn day_and_time(moment: Moment) -> Text { zone.format("%-d %b %Y %H:%M", moment) }

// From the time as it was written to its Julian date, leaving out any step that changes nothing.
pub fn time_steps(timing: Timing) -> List<Text> {
  wall = timing.wall.date.at(timing.wall.time)
  var steps = List<Text>()
  if is_next_day(timing.written, timing.keeping) {
    evening = zone.format("%-d %b", timing.date.start_of_day())
    steps.push("{time_text(timing.written)} on the night of {evening}")
  }

  if wall != timing.moment { steps.push("{day_and_time(wall)} {timing.clock}") }
  steps + ["{day_and_time(timing.moment)} UT", "JD {julian_date(timing.moment)}"]
}

// The edition of one line's notes, and each link that they used.
pub fn edition_and_links(notes: [Note], charts: Charts) -> Text {
  var text = "On edition {notes[0].edition}."
  for star in charts.stars {
    if star.link is some(link) and notes.any(note => uses(note, star.id)) {
      text.add(" {star.id.label} is the {link.text()}.")
    }
  }

  text
}

pub fn arithmetic(note: Note, catalog: Catalog) -> Text {
  result = reading_of(note, catalog).magnitude()
  match note.comparison {
    :between(it) => {
      first = magnitude_of(it.first, note, catalog)
      gap = magnitude_of(it.second, note, catalog) - first
      sign = if gap < 0 { "−" } else { "+" }
      "{first} {sign} {it.before}/{it.before + it.after} × {gap.abs()} = {result}"
    }
    :offset(label, 0) => "As bright as {label}, which is {result}"
    :offset(label, tenths) => {
      sign = if tenths < 0 { "−" } else { "+" }
      "{magnitude_of(label, note, catalog)} {sign} {Magnitude.units(tenths.abs() * 10)} = {result}"
    }
    :fainter_than(label) => "Fainter than {label}, which is {result}"
  }
}
