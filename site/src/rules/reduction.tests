import ./fixtures { lines_listed, opening_with, reduced, rows, rows_in_ut }
import ./shorthand { late_name }
import ./submission { entries_of }

fn curve(log: Str, stars: Str) -> Curve { reduced([log], charts: "chart R Leo\n{stars}").curves[0] }

fn doubts(log: Str, stars: Str) -> List<Doubt> {
  curve(log, stars).points.flat_map(it => it.doubts)
}

test "the README's example gives the rows that it shows" {
  found = reduced(
    ["2024-03-09", "21:40 A 2 V 3 B", "23:10 A1V1B, B-3", "00:30 <B"],
    charts: "chart R Leo\nA 5.6\nB 6.4 -> 6.55",
    headings: opening_with(clock: "Europe/London"),
  )
  expect entries_of(found).map(it => "{it.julian_date} {it.universal_time} {it.magnitude} {it.was}")
    == [
      "2460379.4028 2024-03-09 21:40 5.98 5.92",
      "2460379.4653 2024-03-09 23:10 6.17 6.05",
      "2460379.5208 2024-03-10 00:30 <6.55 <6.40",
    ]
}

test "a double date's month is its evening's, and Etc/GMT+5 is behind UT though GMT+5 is ahead" {
  (clock, day) =
    each(("UT", "2460707.5417"), ("Etc/GMT+5", "2460707.7500"), ("GMT+5", "2460707.3333"))
  expect rows(reduced(["31/1 Jan 2025 01:00 =B"], headings: opening_with(clock: clock)))
    == ["ABC R Leo 7.00 {day}"]
}

test "a revised limit says what it was, and is still a limit" {
  points = curve("2024-03-09 21:00 <A\n22:00 <B", "A 6.0\nB 7.0 -> 7.4").points
  expect points.map(it => it.row.reading) == [:fainter_than(6.0), :fainter_than(7.4)]
  expect points.map(it => it.was) == [none, some(:fainter_than(7.0))]
}

test "a row whose revisions cancel out hasn't changed" {
  point = curve("2024-03-09 21:00 A1V1B", "A 6.0 -> 5.8\nB 7.0 -> 7.2").points[0]
  expect point.row.reading == :measured(6.5) and point.was is none
}

test "a note that's set aside is drawn with the revised magnitudes" {
  crossed = curve("x 2024-03-09 21:00 A1V1B\nx 22:00 <B", "A 6.0\nB 7.0 -> 7.4").set_aside
  expect crossed.map(it => it.row.reading) == [:measured(6.7), :fainter_than(7.4)]
}

test "a revision can put two stars out of order, or back in order" {
  log = "2024-03-09 21:00 A1V1B"
  expect doubts(log, "A 6.0\nB 6.2 -> 5.9") == [:out_of_order("A", "B")]
  expect doubts(log, "A 6.0\nB 5.9 -> 6.2") == []
}

test "a revision can make estimates disagree, or agree" {
  log = "2024-03-09 21:00 =A\n21:05 =B"
  expect doubts(log, "A 6.0\nB 6.2 -> 6.8") == [:scattered(0.8)]
  expect doubts(log, "A 6.0\nB 6.8 -> 6.2") == []
}

test "a revision can make a stray, or mend one" {
  log = List
    .filled_by(5, day => "2024-03-1{day} 21:00 ={if day == 2 { "B" } else { "A" }}")
    .join("\n")
  expect doubts(log, "A 6.0\nB 6.2 -> 6.8") == [:too_faint(0.8)]
  expect doubts(log, "A 6.0\nB 6.8 -> 6.2") == []
}

test "a fainter-than note that's written with an open parenthesis stays out of the average" {
  points = curve("2024-03-09 21:00 =A\n21:05 (B+2", "A 6.0\nB 7.0").points
  expect points.map(it => it.row.reading) == [:measured(6.0)]
}

test "an observer changes their own clock under a new observer line" {
  moved = reduced([
    "2024-03-09 21:40 =A",
    "observer ABC",
    "clock UT+2",
    "star R Leo",
    "2024-03-10 21:00 =B",
  ])
  expect rows_in_ut(moved) == ["ABC R Leo 6.00 2024-03-09 21:40", "ABC R Leo 7.00 2024-03-10 19:00"]
  expect lines_listed(moved.problems) == []
}

fn Reduction.flags(self) -> List<List<Doubt>> {
  @curves.flat_map(curve => curve.points.map(it => it.doubts))
}

const calendar_log = opening_with(dates: "calendar")

test "a time that goes backward flags its own row, and changes none" {
  found = reduced(["2024-03-09", "23:50 =A", "00:05 =A"], headings: calendar_log)
  expect rows_in_ut(found) == ["ABC R Leo 6.00 2024-03-09 00:05", "ABC R Leo 6.00 2024-03-09 23:50"]
  expect found.flags() == [[:backward(7, 6)], []]
}

test "a time doesn't go backward from above a heading, or from a note that's set aside" {
  above = each("23:50 =A\nstar Mira", "23:50 =A\nstar R Leo", "x 23:50 =A")
  found = reduced(["2024-03-09", above, "00:05 =A"], headings: calendar_log)
  expect rows_in_ut(found).any(it => it.ends_with("00:05"))
    and found.flags().all(it => it.is_empty())
}

expect reduced(["2024-03-09", "23:50 =A", "00:05 =A"]).flags() == [[]]

test "a time can go backward from a note that's in no row, or past a line that can't be read" {
  above = each("23:00 =Z\n", "23:00 Nova: =A\n", "23:00 =Z\n23:70 =A", "23:00 =Z\n9 Mar 2024")
  expect reduced(["2024-03-09", above, "22:00 =A"]).flags() == [[:backward(8, 6)]]
}

test "it's the moment that goes backward, and not the clock" {
  london = opening_with(clock: "Europe/London")
  expect reduced(["2024-10-26 01:50 first =A", "01:10 second =A"], headings: london).flags()
    == [[], []]
  expect reduced(["2024-10-26 01:10 second =A", "01:50 first =A"], headings: london).flags()
    == [[:backward(6, 5)], []]
}

test "GMT is refused before 1925, and UT isn't" {
  lines = ["1924-12-31 01:00 =A", "1925-01-01 21:00 =B"]
  found = reduced(lines, headings: opening_with(clock: "GMT"))
  expect rows_in_ut(found) == ["ABC R Leo 7.00 1925-01-01 21:00"]
    and lines_listed(found.problems) == [5]
  expect found.problems[0].message
    == "Before 1925, astronomers' GMT began at noon. Write UT if the hours count from midnight."
  expect rows_in_ut(reduced(lines))
    == ["ABC R Leo 6.00 1925-01-01 01:00", "ABC R Leo 7.00 1925-01-01 21:00"]
}

fn Reduction.cells(self) -> List<Text> {
  entries_of(self).map(
    it => "{it.star}|{it.magnitude}|{it.julian_date}|{it.estimates}|{it.comparisons}|{it.remarks}"
  )
}

test "a line's estimates are averaged into one row, which has its remark once" {
  found = reduced(["2024-03-09 21:00 A2V3B{each(",", ";")} B-5 # haze"])
  expect found.cells() == ["R Leo|6.45|2460379.3750|2|A 2 V 3 B / B-5|haze"]
  expect lines_listed(found.problems) == [] and found.flags() == [[]]
}

expect reduced(["2024-03-09 21:00 =A, A+2 # haze", "21:00 A+1 # haze"]).cells()
  == ["R Leo|6.10|2460379.3750|3|V = A / A+2 / A+1|haze / haze"]

test "each estimate counts once when lines combine, and no window parts a line" {
  lines = ["2024-03-09 21:00 A2V3B, B-5", "21:12 A1V2C"]
  expect reduced(lines).cells() == ["R Leo|6.52|2460379.3778|3|A 2 V 3 B / B-5 / A 1 V 2 C|"]
  expect reduced(lines, window_minutes: 0).cells()
    == ["R Leo|6.45|2460379.3750|2|A 2 V 3 B / B-5|", "R Leo|6.67|2460379.3833|1|A 1 V 2 C|"]
}

test "a name covers the whole line, whose estimates are flagged if they disagree" {
  found = reduced(["2024-03-09 00:30 Mira: A1V1B,A+4,V = B"])
  expect found.cells() == ["Mira|3.63|2460379.5208|3|A 1 V 1 B / A+4 / V = B|"]
  expect found.flags() == [[:scattered(0.6)]]
}

test "a line with a part that can't be used is listed once, and none of it is used" {
  found = reduced([
    "2024-03-09 21:00 A2V3B, D+1",
    "21:30 A2V3B,",
    "22:00 A+2,5",
    "22:30 =A, Mira: =A",
    "23:00 =B",
  ])
  expect found.cells() == ["R Leo|7.00|2460379.4583|1|V = B|"]
  expect lines_listed(found.problems) == [5, 6, 7, 8]
  expect found.problems[0].message == "The chart for R Leo has no star D."
  expect found.problems[3].message == late_name
}

test "an uncharted star costs its whole line, wherever it stands, and no other" {
  line = each("=D, =A", "=D, =E, =A", "=A, <D", "<A, =D", "<A, A1V1D, =B")
  found = reduced(["2024-03-09 21:00 {line}", "21:00 =B"])
  expect found.cells() == ["R Leo|7.00|2460379.3750|1|V = B|"]
    and lines_listed(found.problems) == [5]
}

expect reduced(["2024-03-09 21:00 {each("Nova Cyg, 1975", "M-1")}: =A"]).problems[0].message
  .starts_with("There's no chart for ")

test "a limit on a line of several is a row of its own, and enters no average" {
  found = reduced(["2024-03-09 21:00 <A, A2V3B, <B, B-5 # haze"])
  expect found.cells() == [
    "R Leo|<6.00|2460379.3750|1|<A|haze",
    "R Leo|6.45|2460379.3750|2|A 2 V 3 B / B-5|haze",
    "R Leo|<7.00|2460379.3750|1|<B|haze",
  ]
  expect lines_listed(found.problems) == [] and found.flags() == [[], [], []]
}

test "a flag about a line is given once, however many estimates it has" {
  expect reduced(["2024-03-09 9:40 =A, A+1"]).flags() == [[:in_daytime(5)]]
  expect reduced(["2024-03-09 23:00 =A, A+1", "22:00 =A, A+1"]).flags() == [[:backward(6, 5)], []]
  expect reduced(["2024-03-09 21:00 =A, A+1", "21:00 =A; A+1"]).flags() == [[:repeated(6, 5)]]
  expect reduced(["2024-03-09 21:00 A+1", "21:00 =A, A+1"]).flags() == [[:repeated(6, 5)]]
  expect reduced(["2024-03-09 21:00 =A, =A"]).flags() == [[]]
}

test "a line that's set aside is drawn at its own mean, with its limits apart" {
  found = reduced(["x 2024-03-09 21:00 A2V3B, <A, B-5", "x 21:00 =C", "x 21:00 =A, =Z"])
  expect found.cells() == [] and lines_listed(found.problems) == []
  expect found.curves[0].set_aside.map(it => (it.row.line(), it.row.reading))
    == [(5, :measured(6.45)), (5, :fainter_than(6.0)), (6, :measured(8.0))]
}
