import ./notebook { Notebook }
import ./reduction { Reduction, reduce }
import ./submission { entries_of }

const usual_charts =
  "chart R Leo\nedition 1972\nA 6.0\nB 7.0\nedition 2011\nA 6.8\nB 7.8\nchart Mira\nA 3.0\nB 4.0"

const headings = "observer ABC\nclock UT\ndates evening\nstar R Leo"

// The headings are lines 1 to 4, so these lines count from 5.
fn reduced(lines: [Str], chart_text: Str = usual_charts) -> Reduction {
  reduce(Notebook { notes: "{headings}\n{lines.join("\n")}", charts: chart_text })
}

fn table_of(found: Reduction) -> Text {
  entries_of(found)
    .map(it => if it.was.is_empty() { it.magnitude } else { "{it.magnitude} was {it.was}" })
    .join(", ")
}

fn lines_listed(found: Reduction) -> List<Int> { found.problems.map(it => it.line) }

test "a variable's only edition needn't be stated, whether or not it has a name" {
  text = "chart R Leo\n{each("edition 026.04\n", "")}A 6.0\nB 7.0"
  found = reduced(["2024-03-09 21:00 A2V3B"], chart_text: text)
  expect table_of(found) == "6.40" and found.charts.stars.size == 2
  expect found.problems.is_empty() and found.charts.problems.is_empty()
}

test "one of several editions isn't guessed, even if no other has the note's labels" {
  text = "chart R Leo\nedition 1972\nA 6.0\nedition 2011\n{each("A 6.8", "Z 9.0", "")}"
  found = reduced(["1972-03-09 21:00 =A"], chart_text: text)
  expect table_of(found) == "" and lines_listed(found) == [5]
  expect found.problems[0].message
    == "Say which edition the observer used, with “edition 1972” or “edition 2011” below “star R Leo”."
}
