import ./fixtures { lines_listed, opening, opening_with, reduced, rows, usual_charts }
import ./notebook { Notebook }
import ./reduction { Reduction, reduce }
import ./submission { entries_of }

test "a star line with a time in it is listed, and ends the log" {
  line = each("star Mira 22:00 A1V1B, B-5", "star Mira22:00 =A", "star Mira2024-03-09 22:00 A1V1B")
  found = reduced(["2024-03-09 21:00 =A", line, "star R Leo", "23:00 =B"])
  expect lines_listed(found.problems) == [6, 7, 8]
    and rows(found) == ["ABC R Leo 6.00 2460379.3750"]
}

test "an observer line is listed if the name has a colon in it" {
  found = reduced([
    "2024-03-09 21:00 =A",
    each("observer DEF 2024-03-09 22:00 A1V1B", "Observer location: Leeds"),
    "observer: GHI\nclock UT\ndates evening\nstar R Leo\n2024-03-10 21:00 =B",
  ])
  expect lines_listed(found.problems) == [6]
  expect rows(found) == ["ABC R Leo 6.00 2460379.3750", "GHI R Leo 7.00 2460380.3750"]
}

test "a variable's name may have another colon, and a remark may hold anything" {
  name = "CSS081231:071126+440405"
  found = reduced(
    ["star: {name}", "2024-03-09 21:00 =A", "star Mira # 2 nights, from 21:00", "22:00 =A #2"],
    charts: "{usual_charts}\nchart {name}\nA 15.0",
  )
  expect found.problems.is_empty() and found.charts.problems.is_empty()
  expect rows(found) == ["ABC Mira 3.00 2460379.4167", "ABC {name} 15.00 2460379.3750"]
  expect entries_of(found).map(it => it.remarks) == ["2", ""]
}

type Hour = Int where 0 <= it < 36
type Minute = Int where 0 <= it < 60

table Pasted | before_time: Str | after_time: Str {
  plain      | ""               | "=A"
  several    | ""               | "A1V1B, B-5"
  dated      | "2024-03-10 "    | "<B"
  named      | ""               | "Mira: A+2"
}

const every_kind_of_line: List<Text> = [
  "observer DEF",
  "clock UT+1",
  "Clock: Europe/London",
  "dates evening",
  "star: Mira",
  "edition 1",
  "star R Leo",
  "2024-03-09",
  "21:00 =A",
  "x 21:30 =A",
]

test "a note that's pasted onto any line is in the table, or the line is listed" (
  hour: Hour,
  minute: Minute,
  pasted: Pasted,
) {
  note = "{pasted.before_time}{hour}:{minute.zero_pad(2)} {pasted.after_time}"
  for at, line in every_kind_of_line {
    for joined in ["{line}{note}", "{line} {note}", "{line.cut(' ').0} {note}"] {
      // This is the note alone, and it's set aside.
      if joined == "x {note}" { continue }
      found = reduced(every_kind_of_line[..at] + [joined])
      expect lines_listed(found.problems).has(at + 5)
        or entries_of(found).any(it => it.line == at + 5)
    }
  }
}

test "a name that's refused costs just what a mistyped heading does" {
  line = each(
    "star Mira 22:00 =A",
    "star Mira22:00",
    "star Mira #2",
    "star #2",
    "observer ABC 22:00 =A",
    "Observer: at: Leeds",
  )
  above = "observer DEF\nclock UT\ndates evening\nstar Mira{each("", "\n2024-03-09 21:00 =A")}"
  next = each("22:30 Mira: =A", "clock UT", "dates evening")
  below = "observer {each("ABC", "ABC\nclock UT", "DEF")}\nstar Mira\n2024-03-11 21:00 =A"
  (refused, mistyped) =
    (reduced([above, line, next, below]), reduced([above, line[1..], next, below]))
  expect rows(refused) == rows(mistyped)
    and lines_listed(refused.problems) == lines_listed(mistyped.problems)
  expect refused.problems[0].message.ends_with(
    if line.has('#') { number_or_remark } else { own_line }
  )
}

fn two_novae(first: Str, second: Str) -> Reduction {
  reduced(
    ["2015-03-21 22:00 =95", "star {second}", "23:00 =45"],
    charts: "chart {first}\n95 9.5\nchart {second}\n45 4.5",
    headings: opening_with(star: first),
  )
}

test "two novae that are numbered with # are listed, on both sheets" {
  found = two_novae("Nova Sgr 2015 #1", "Nova Sgr 2015 #2")
  expect rows(found) == [] and lines_listed(found.problems) == [4, 5, 6, 7]
  expect lines_listed(found.charts.problems) == [1, 2, 3, 4]
  for problems in [found.problems, found.charts.problems] {
    for it in [problems[0], problems[2]] {
      expect it.message.contains("No. 2") and it.message.contains("a space after the #")
    }
  }
}

test "two novae that are numbered with No. each have their own row" {
  found = two_novae("Nova Sgr 2015 No. 1", "Nova Sgr 2015 No. 2")
  expect found.problems.is_empty() and found.charts.problems.is_empty()
  expect rows(found)
    == ["ABC Nova Sgr 2015 No. 1 9.50 2457103.4167", "ABC Nova Sgr 2015 No. 2 4.50 2457103.4583"]
}

table Numbering | mark: Str {
  hash          | " #"
  close_hash    | "#"
  tabbed_hash   | "\t#"
  spelled       | " No. "
}

// A variable with its own chart and one note. Either sheet may have its number in either way.
data Nova { number: u8, charted: Numbering, logged: Numbering, heading: ChartHeading }
type ChartHeading = chart | star

test "a row is named with the whole of its variable's number, and uses only its own chart" (
  novae: List<Nova>,
) {
  var notes = "", charts = "", meant = Map<Int, Text>()
  for at, it in novae {
    if novae[..at].any(other => other.number == it.number) { continue }
    label = "{it.number}"
    charts.add("{it.heading.name} Nova{it.charted.mark}{it.number}\n{label} 9.5\n")
    notes.add("{opening}star Nova{it.logged.mark}{it.number}\n2024-03-09 21:00 ={label}\n")
    if it.charted == :spelled and it.logged == :spelled {
      meant[notes.lines().size] = "Nova No. {it.number}"
    }
  }

  found = reduce(Notebook { notes, charts })
  expect Map.of(entries_of(found), it => (it.line, it.star)) == meant
  expect found.charts.stars.all(it => it.id.chart == "Nova No. {it.id.label}")
}

test "any other # begins a remark, on both sheets" {
  remark = each("#", "# 2", "#\t2", "#a2", "##2", "#-2", "# nova #2")
  found = reduced(
    ["observer ABC #2", "star Mira {remark}", "edition 1 #2", "2024-03-09 #2", "21:00 =A #2"],
    charts: "chart Mira {remark}\nedition 1 #2\nA 3.0 #2",
  )
  expect found.problems.is_empty() and found.charts.problems.is_empty()
  expect rows(found) == ["ABC Mira 3.00 2460379.3750"]
}

test "a note that runs into a heading with no space after its colon ends the log" {
  found = reduced(["2024-03-09 21:00 =A{each("star:Mira", "observer:DEF")}", "22:00 =B"])
  expect lines_listed(found.problems) == [5, 6] and rows(found) == []
}

test "so does one that runs into such an edition line" {
  found = reduced(
    ["edition 1972", "2024-03-09 22:00 =B edition:2011", "2024-03-10 21:00 =A"],
    charts: "chart R Leo\nedition 1972\nA 6.0\nB 7.0\nedition 2011\nA 6.8\nB 7.8",
  )
  expect lines_listed(found.problems) == [6, 7] and rows(found) == []
}

test "a line that runs into a heading ends only its own observer's log" {
  found = reduced([
    "2024-03-09 21:00 =A\nobserver DEF\nclock UT\ndates evening",
    each("see next page", "2024-03-10 star Mira"),
    "observer ABC\nstar R Leo\n2024-03-11 21:00 =B",
  ])
  expect lines_listed(found.problems) == [9]
  expect rows(found) == ["ABC R Leo 6.00 2460379.3750", "ABC R Leo 7.00 2460381.3750"]
}

// Some of these could be read as an estimate, as Mira's designation could.
const heading_values = ["Mira", "UT+1", "evening", "2011", "0214-03", "M-31"]

test "any line that runs into any heading ends its own observer's log, and nobody else's" {
  start = each(
    "2024-03-10",
    "2024-03-10 cloudy",
    "21:00",
    "21:00 =A",
    "x 21:00 A2V3B, B-5",
    "21:00 second Mira: =A",
    "21.00 =A",
    "see next page",
    "clock UT",
    "dates evening",
    "star Mira 22:00 =A",
  )
  (gap, heading, mark) =
    (each("", " "), Heading.all[each(0..Heading.all.size)], each(" ", ":", ": "))
  above = "edition 1\nobserver DEF\nclock UT\ndates evening\nstar R Leo\n2024-03-09"
  below =
    "22:00 =B\nobserver DEF\n2024-03-11 21:00 Mira: =A\nobserver ABC\n2024-03-11 21:00 R Leo: =B"
  charts = "chart R Leo\nedition 1\nB 7.0\nedition 2\nB 7.8\nchart Mira\nA 3.0"
  for value in heading_values {
    found = reduced([above, "{start}{gap}{heading.name}{mark}{value}", below], charts: charts)
    expect lines_listed(found.problems) == [11, 12, 14]
      and rows(found) == ["ABC R Leo 7.00 2460381.3750"]
  }
}

test "a note can still name a variable that ends in a heading's word" {
  name = each("Pole star", "Barnard's Star", "Lodestar")
  found = reduced(["2024-03-09 21:00 {name}:{each("", " ")}A-1"], charts: "chart {name}\nA 2.0")
  expect rows(found) == ["ABC {name} 1.90 2460379.3750"]
}
