// The notebook that most tests start from, and ways to read back what it gives.
import zone
import ./charts { read_charts }
import ./mistakes { Problem }
import ./notebook { Notebook, WindowMinutes }
import ./notes { read_logbook }
import ./reduction { Reduction, reduce }
import ./submission { entries_of }

// The four headings that open a log. They're lines 1 to 4, so what follows them counts from 5.
pub fn opening_with(
  observer: Str = "ABC",
  clock: Str = "UT",
  dates: Str = "evening",
  star: Str = "R Leo",
) -> Text {
  "observer {observer}\nclock {clock}\ndates {dates}\nstar {star}\n"
}

pub const opening = opening_with()

// This clock isn't UT, and changes in summer, and this name has to be put in capitals.
pub const in_paris = opening_with(observer: "abc", clock: "Europe/Paris")

pub const usual_charts = "chart R Leo\nA 6.0\nB 7.0\nC 8.0\nchart Mira\nA 3.0\nB 4.0"

pub const two_editions =
  "chart R Leo\nedition 1972\nA 6.0\nB 7.0\nedition 2011\nA 6.8\nB 7.8\nchart Mira\nA 3.0\nB 4.0"

pub fn reduced(
  lines: [Str],
  charts: Str = usual_charts,
  headings: Str = opening,
  window_minutes: WindowMinutes = 15,
) -> Reduction {
  reduce(Notebook { notes: headings + lines.join("\n"), charts, window_minutes })
}

// The table's rows, dated by Julian date.
pub fn rows(found: Reduction) -> List<Text> {
  entries_of(found).map(it => "{it.observer} {it.star} {it.magnitude} {it.julian_date}")
}

// The same, dated in Universal Time.
pub fn rows_in_ut(found: Reduction) -> List<Text> {
  entries_of(found).map(it => "{it.observer} {it.star} {it.magnitude} {it.universal_time}")
}

// The notes that were read, whether or not they're charted.
pub fn notes_read(text: Str) -> List<Text> {
  read_logbook(text).notes.map(note => {
    "{note.observer} {note.star} {zone.format("%F %H:%M", note.timing.moment)}"
  })
}

// A listed line is one that the page refuses, and lists with its reason.
pub fn lines_listed(problems: [Problem]) -> List<Int> { problems.map(it => it.line) }

pub fn listed_in_notes(text: Str) -> List<Int> { lines_listed(read_logbook(text).problems) }
pub fn listed_in_charts(text: Str) -> List<Int> { lines_listed(read_charts(text).problems) }
