import ./fixtures { lines_listed, opening, opening_with, reduced, rows, usual_charts }
import ./notebook { Notebook }
import ./reduction { Reduction, reduce }
import ./submission { entries_of }

test "a variable's name may have another colon, and a remark may hold anything" {
  name = "CSS081231:071126+440405"
  found = reduced(
    ["star: {name}", "2024-03-09 21:00 =A", "star Mira # 2 nights, from 21:00", "22:00 =A #2"],
    charts: "{usual_charts}\nchart {name}\nA 15.0",
  )
  expect found.problems.is_empty() and found.charts.problems.is_empty()
  expect rows(found) == ["ABC Mira 3.00 2460379.4167", "ABC {name} 15.00 2460379.3750"]
  expect entries_of(found).map(it => it.remarks) == ["2", ""]
}

type Hour = Int where 0 <= it < 36
type Minute = Int where 0 <= it < 60

table Pasted | before_time: Str | after_time: Str {
  plain      | ""               | "=A"
  several    | ""               | "A1V1B, B-5"
  dated      | "2024-03-10 "    | "<B"
  named      | ""               | "Mira: A+2"
}

const every_kind_of_line: List<Text> = [
  "observer DEF",
  "clock UT+1",
  "Clock: Europe/London",
  "dates evening",
  "star: Mira",
  "edition 1",
  "star R Leo",
  "2024-03-09",
  "21:00 =A",
  "x 21:30 =A",
]

test "a note that's pasted onto any line is in the table, or the line is listed" (
  hour: Hour,
  minute: Minute,
  pasted: Pasted,
) {
  note = "{pasted.before_time}{hour}:{minute.zero_pad(2)} {pasted.after_time}"
  for at, line in every_kind_of_line {
    for joined in ["{line}{note}", "{line} {note}", "{line.cut(' ').0} {note}"] {
      // This is the note alone, and it's set aside.
      if joined == "x {note}" { continue }
      found = reduced(every_kind_of_line[..at] + [joined])
      expect lines_listed(found.problems).has(at + 5)
        or entries_of(found).any(it => it.line == at + 5)
    }
  }
}

fn two_novae(first: Str, second: Str) -> Reduction {
  reduced(
    ["2015-03-21 22:00 =95", "star {second}", "23:00 =45"],
    charts: "chart {first}\n95 9.5\nchart {second}\n45 4.5",
    headings: opening_with(star: first),
  )
}

test "two novae that are numbered with # are listed, on both sheets" {
  found = two_novae("Nova Sgr 2015 #1", "Nova Sgr 2015 #2")
  expect rows(found) == [] and lines_listed(found.problems) == [4, 5, 6, 7]
  expect lines_listed(found.charts.problems) == [1, 2, 3, 4]
  for problems in [found.problems, found.charts.problems] {
    for it in [problems[0], problems[2]] {
      expect it.message.contains("No. 2") and it.message.contains("a space after the #")
    }
  }
}

test "two novae that are numbered with No. each have their own row" {
  found = two_novae("Nova Sgr 2015 No. 1", "Nova Sgr 2015 No. 2")
  expect found.problems.is_empty() and found.charts.problems.is_empty()
  expect rows(found)
    == ["ABC Nova Sgr 2015 No. 1 9.50 2457103.4167", "ABC Nova Sgr 2015 No. 2 4.50 2457103.4583"]
}

table Numbering | mark: Str {
  hash          | " #"
  close_hash    | "#"
  tabbed_hash   | "\t#"
  spelled       | " No. "
}

// A variable with its own chart and one note. Either sheet may have its number in either way.
data Nova { number: u8, charted: Numbering, logged: Numbering, heading: ChartHeading }
type ChartHeading = chart | star

test "a row is named with the whole of its variable's number, and uses only its own chart" (
  novae: List<Nova>,
) {
  var notes = "", charts = "", meant = Map<Int, Text>()
  for at, it in novae {
    if novae[..at].any(other => other.number == it.number) { continue }
    label = "{it.number}"
    charts.add("{it.heading.name} Nova{it.charted.mark}{it.number}\n{label} 9.5\n")
    notes.add("{opening}star Nova{it.logged.mark}{it.number}\n2024-03-09 21:00 ={label}\n")
    if it.charted == :spelled and it.logged == :spelled {
      meant[notes.lines().size] = "Nova No. {it.number}"
    }
  }

  found = reduce(Notebook { notes, charts })
  expect Map.of(entries_of(found), it => (it.line, it.star)) == meant
  expect found.charts.stars.all(it => it.id.chart == "Nova No. {it.id.label}")
}

test "any other # begins a remark, on both sheets" {
  remark = each("#", "# 2", "#\t2", "#a2", "##2", "#-2", "# nova #2")
  found = reduced(
    ["observer ABC #2", "star Mira {remark}", "edition 1 #2", "2024-03-09 #2", "21:00 =A #2"],
    charts: "chart Mira {remark}\nedition 1 #2\nA 3.0 #2",
  )
  expect found.problems.is_empty() and found.charts.problems.is_empty()
  expect rows(found) == ["ABC Mira 3.00 2460379.3750"]
}

test "a note can still name a variable that ends in a heading's word" {
  name = each("Pole star", "Barnard's Star", "Lodestar")
  found = reduced(["2024-03-09 21:00 {name}:{each("", " ")}A-1"], charts: "chart {name}\nA 2.0")
  expect rows(found) == ["ABC {name} 1.90 2460379.3750"]
}
