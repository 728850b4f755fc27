import ./charts { with_revisions_settled }
import ./fixtures { lines_listed, opening, opening_with, reduced, two_editions }
import ./lines { with_line }
import ./reduction { Reduction }
import ./submission { entries_of }

fn table_of(found: Reduction) -> Text {
  entries_of(found)
    .map(it => if it.was.is_empty() { it.magnitude } else { "{it.magnitude} was {it.was}" })
    .join(", ")
}

fn notes_used(found: Reduction) -> List<Text> {
  found.curves
    .flat_map(curve => curve.points.flat_map(it => it.row.sitting.notes))
    .map(it => "{it.line} {it.observer} {it.star} {it.edition}")
}

test "a variable's only edition needn't be stated, whether or not it has a name" {
  text = "chart R Leo\n{each("edition 026.04\n", "")}A 6.0\nB 7.0"
  found = reduced(["2024-03-09 21:00 A2V3B"], charts: text)
  expect table_of(found) == "6.40" and found.charts.stars.size == 2
  expect found.problems.is_empty() and found.charts.problems.is_empty()
}

test "one of several editions isn't guessed, even if no other has the note's labels" {
  text = "chart R Leo\nedition 1972\nA 6.0\nedition 2011\n{each("A 6.8", "Z 9.0", "")}"
  found = reduced(["1972-03-09 21:00 =A"], charts: text)
  expect table_of(found) == "" and lines_listed(found.problems) == [5]
  expect found.problems[0].message
    == "Say which edition the observer used, with “edition 1972” or “edition 2011” below “star R Leo”."
}

fn two_nights(first: Str, second: Str) -> Reduction {
  reduced([first, "2024-03-09 21:00 A2V3B", second, "2024-03-10 21:00 A2V3B"], charts: two_editions)
}

test "each note is reduced on its own edition, and all are on one curve" {
  found = two_nights("edition 1972", "edition 2011")
  expect table_of(found) == "6.40, 7.20" and found.curves[0].points.size == 2
  expect entries_of(found).map(it => "{it.julian_date}") == ["2460379.3750", "2460380.3750"]
  expect notes_used(found) == ["6 ABC R Leo 1972", "8 ABC R Leo 2011"]
  expect found.problems.is_empty() and found.charts.problems.is_empty()
}

test "an edition isn't taken from a line below" {
  found = two_nights("# edition 1972", "edition 2011")
  expect table_of(found) == "7.20" and lines_listed(found.problems) == [6]
  expect found.problems[0].message.contains("“edition 1972” or “edition 2011”")
}

test "a note is listed if its edition isn't charted" {
  found = two_nights("edition 1972", "edition 1999")
  expect table_of(found) == "6.40" and lines_listed(found.problems) == [8]
  expect found.problems[0].message.starts_with("The chart for R Leo has no edition 1999.")
}

test "a stated edition doesn't fall back on the only one" {
  text = "chart R Leo\n{each("edition X2811b\n", "")}A 6.0"
  found = reduced(["edition x2811b", "2024-03-09 21:00 =A"], charts: text)
  expect table_of(found) == "" and lines_listed(found.problems) == [6]
}

test "a label isn't borrowed from another edition" {
  text = two_editions.replace("B 7.8", "C 7.8")
  found = reduced(["edition 1972", "2024-03-09 21:00 A1V1C"], charts: text)
  expect found.problems.map(it => "{it.line} {it.message}")
    == ["6 Edition 1972 of the chart for R Leo has no star C."]
}

test "an edition is remembered for its observer and variable, and nobody inherits it" {
  found = reduced(
    [
      "edition 1972",
      opening_with(observer: "DEF") + "2024-03-09 21:00 =A\nedition 2011\n2024-03-10 21:00 =A",
      "observer ABC\nstar Mira\n2024-03-11 21:00 =A\n22:00 R Leo: =A",
    ],
    charts: two_editions,
  )
  expect table_of(found) == "6.80, 6.00, 3.00" and lines_listed(found.problems) == [10]
  expect notes_used(found) == ["12 DEF R Leo 2011", "16 ABC R Leo 1972", "15 ABC Mira "]
  expect entries_of(found).map(it => it.editions) == ["2011", "1972", ""]
}

test "an edition line keeps the date, and estimates combine across it" {
  found = reduced(
    ["edition 1972", "2024-03-09 21:00 =B", "edition 2011", "21:08 <B", "21:10 =A"],
    charts: two_editions,
  )
  expect table_of(found) == "6.90, <7.80" and found.problems.is_empty()
  mean = entries_of(found)[0]
  expect mean.estimates == 2 and "{mean.julian_date}" == "2460379.3785"
  expect entries_of(found).map(it => it.editions) == ["1972 / 2011", "2011"]
}

test "a row names each of its editions once, in order of time" {
  found = reduced(
    ["edition 1972", "2024-03-09 21:05 =B", "edition 2011", "21:00 =A", "21:10 =A"],
    charts: two_editions,
  )
  expect entries_of(found).map(it => it.editions) == ["2011 / 1972"]
}

// Its second copy takes whichever edition was stated last.
test "a note that's pasted twice is flagged, even on another edition" {
  found = reduced(
    ["edition 1972", "2024-03-09 21:00 <A", "edition 2011", "21:00 <A"],
    charts: two_editions,
  )
  expect found.curves[0].points.flat_map(it => it.doubts) == [:repeated(8, 6)]
}

test "a time doesn't go backward from above an edition line" {
  found = reduced(
    ["edition 1972", "2024-03-09 23:00 =A", "edition 2011", "21:00 =A"],
    charts: two_editions,
  )
  expect found.curves[0].points.map(it => it.doubts.size) == [0, 0]
}

fn four_notes(chart_text: Str) -> Reduction {
  reduced(
    [
      "edition 1972\n2024-03-09 21:00 A2V3B\n22:00 <B\n23:00 =A",
      "edition 2011\n2024-03-10 21:00 A2V3B",
    ],
    charts: chart_text,
  )
}

test "a link that's made as a revision redoes old notes, and is still a link once it's accepted" {
  text = with_line(two_editions, 4, "B 7.0 -> same as 2011 A")
  expect table_of(four_notes(text)) == "6.32 was 6.40, <6.80 was <7.00, 6.00, 7.20"

  accepted = with_revisions_settled(text)
  expect accepted == with_line(two_editions, 4, "B same as 2011 A")
  expect table_of(four_notes(accepted)) == "6.32, <6.80, 6.00, 7.20"
}

test "a link to no star costs only the notes that use it" {
  found = four_notes(with_line(two_editions, 4, "B same as 2011 Z"))
  expect lines_listed(found.charts.problems) == [4] and lines_listed(found.problems) == [6, 7]
  expect table_of(found) == "6.00, 7.20"
}

test "two links that name each other are both listed" {
  found =
    four_notes(with_line(with_line(two_editions, 4, "B same as 2011 A"), 6, "A same as 1972 B"))
  expect lines_listed(found.charts.problems) == [4, 6] and table_of(found) == "6.00"
}

test "an edition's second label for one star is listed" {
  found =
    four_notes(with_line(with_line(two_editions, 3, "A same as 2011 A"), 4, "B same as 2011 A"))
  expect lines_listed(found.charts.problems) == [4] and table_of(found) == "6.80, 7.20"
}

test "stars whose edition line was made a remark aren't used" {
  found = four_notes(with_line(two_editions, 2, "# edition 1972"))
  expect lines_listed(found.charts.problems) == [3, 4] and table_of(found) == "7.20"
}
