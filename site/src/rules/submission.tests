import ./notebook { Notebook }
import ./reduction { reduce }

const night = """
  observer ABC
  clock UT+1
  dates evening
  star R Leo
  2024-03-09
  01:00 <C # moon, low
  21:40 A2V3B
  21:50 A1V1C # =steady
  x 21:55 =C
  22:00 Mira: =A
  23:00 =Z
  23:10 Algol: =A
  23:70 =A
  """

const example = Notebook {
  notes: night,
  charts: "chart R Leo\nA 6.0\nB 7.0 -> 7.5\nC 8.0\nchart Mira\nA -0.5\nchart Z Cam\nA 10.0",
}

test "the download has each row once, star by star and in order of time" {
  written = csv.rows(csv_text(entries_of(reduce(example))), ',').map(cells => cells.join("|"))
  expect written == [
    "Star|JD|UT|Magnitude|Was|Estimates|Observer|Notes|Remarks|Edition",
    "R Leo|2460379.3646|2024-03-09 20:45|6.80|6.70|2|ABC|A 2 V 3 B / A 1 V 1 C|'=steady|",
    "R Leo|2460379.5000|2024-03-10 00:00|<8.00||1|ABC|<C|moon, low|",
    "Mira|2460379.3750|2024-03-09 21:00|-0.50||1|ABC|V = A||",
  ]
}

test "each note that's left out is set aside or has a problem" {
  reduced = reduce(example)
  expect reduced.curves.map(it => (it.star, it.set_aside.map(point => point.row.line())))
    == [("R Leo", [9]), ("Mira", []), ("Z Cam", [])]
  expect reduced.problems.map(it => "{it.line} {it.message}") == [
    "11 The chart for R Leo has no star Z.",
    "12 There's no chart for Algol. Add one under Charts, spelled the same way.",
    "13 Write the time on a 24-hour clock, like 21:40.",
  ]
}

test "a window of nothing combines only notes of the same minute" {
  entries = entries_of(reduce(Notebook { ..example, window_minutes: 0 }))
  expect entries.map(it => it.magnitude) == ["6.60", "7.00", "<8.00", "-0.50"]
}

test "no edit to the notes or the charts can make the page panic" (at: u8, typed: Text) {
  (notes, charts) = (example.notes, example.charts)
  (in_notes, in_charts) = (at % notes.size, at % charts.size)
  _ = entries_of(reduce(Notebook { notes: notes[..in_notes] + typed + notes[in_notes..], charts }))
  _ = entries_of(reduce(Notebook {
    notes,
    charts: charts[..in_charts] + typed + charts[in_charts..],
  }))
}
