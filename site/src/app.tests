import test_tabs { css, open_tab, role, wait }
import time
import ./helpers { downloaded_cells, magnitudes, open_with, paste_over, small_log, table_rows }
import ./rules/fixtures { opening_with }

with test_tabs

test "the first visit shows the sample, which has nothing to mend" {
  tab = open_tab("/")
  expect tab.is_visible("Download 268 rows") and tab.count(css(".problems")) == 0
  expect not tab.screen().contains("to mend") and tab.value("Edition of the chart") == "2021"
  tab.type("Edition of the chart", "Edition 1987")
  expect tab.is_visible("same as 2021 A")
}

test "the table lists each row's Julian date and magnitude" {
  expect table_rows(open_with()) == [
    "R Leo 2460371.3785 2024-03-01 21:05 6.45 Mean ABC A 2 V 3 B A 1 V 3 C",
    "R Leo 2460373.5000 2024-03-04 00:00 6.50 Estimate ABC A+5",
    "R Leo 2460375.3750 2024-03-05 21:00 7.50 Estimate ABC B 1 V 1 C",
    "R Leo 2460377.3750 2024-03-07 21:00 6.50 Estimate ABC A 1 V 1 B",
    "R Leo 2460379.3750 2024-03-09 21:00 <6.00 Limit ABC <A",
    "R Leo 2460381.3750 2024-03-11 21:00 6.60 Estimate ABC A+6",
    "Mira 2460381.4167 2024-03-11 22:00 4.00 Estimate ABC V = B",
  ]
}

test "a row that should be checked is flagged in the table too" {
  expect open_with().texts(css(".magnitude:has(.flag)")) == ["7.50"]
}

test "what's typed is reduced at once, and is there after a reload" {
  tab = open_with()
  paste_over(tab, "Text of the notes", small_log.replace("A+5", "A+7"))
  tab.click(role(:tab, "Charts"))
  tab.type("Text of the charts", "chart R Leo\nA 5.0\nB 7.0\nC 8.0")
  expect magnitudes(tab) == "5.78 5.70 7.50 6.00 <5.00 5.60"
  tab.reload()
  expect magnitudes(tab) == "5.78 5.70 7.50 6.00 <5.00 5.60"
}

test "notes with no headings are left out, and the page says what to add" {
  tab = open_with(notes: "2024-03-01\n22:00 A2V3B\n23:00 A1V3B")
  expect tab.is_disabled("Download 0 rows") and tab.is_visible(role(:tab, "Notes 2 to mend"))
  expect tab.texts(css(".problems li")) == [
    "Line 2 and 1 more Say whose notes these are, with a line such as “observer ABC” above them.",
  ]
  expect tab.has_text(css(".submission"), "2 lines of the notes and charts couldn't be used")
  tab.click(css(".problems button"))
  expect tab.is_focused("Text of the notes")
}

test "what's under a mistyped heading stays out of the download, and the page says why" {
  tab = open_with(
    notes: "{small_log}\n2024-03-12 21:00 =D\ntsar Mira\n2024-03-13 21:00 =B",
    charts: "chart Mira\nB 4.0\nchart R Leo\nA 6.0\nB 7.0\nC 8.0\nchrt V1500 Cyg\nD 12.0",
  )
  expect tab.texts(css(".problems li")) == [
    "Line 13 The chart for R Leo has no star D.",
    "Line 14 This isn't a date like 2024-03-09, or a note like 21:40 A 2 V 3 B.",
    "Line 15 This is left out until line 14 is mended, since that may be a mistyped heading.",
  ]
  expect tab.has_text(css(".submission"), "5 lines of the notes and charts couldn't be used")
  expect downloaded_cells(tab, "Download 7 rows").map(cells => cells[3]).join(" ")
    == "Magnitude 4.00 6.45 6.50 7.50 6.50 <6.00 6.60"
}

test "the download has every row, whatever the table is searched for" {
  tab = open_with()
  tab.type("Search", "Mira")
  lines = downloaded_cells(tab, "Download 7 rows").map(cells => cells.join(","))
  expect lines.size == 8 and lines[5] == "R Leo,2460379.3750,2024-03-09 21:00,<6.00,,1,ABC,<A,,"
}

test "two tabs share one notebook" {
  (first, second) = (open_with(), open_tab("/"))
  paste_over(first, "Text of the notes", small_log.replace("A+5", "A+7"))
  expect second.value("Text of the notes") == small_log.replace("A+5", "A+7")
  paste_over(second, "Text of the notes", small_log.replace("A+5", "A+8"))
  expect magnitudes(first) == "6.45 6.80 7.50 6.50 <6.00 6.60 4.00"
}

test "on a phone the page fits, and a point still leads to its note" {
  tab = open_with()
  tab.resize(360, 740)
  tab.click(css(".checks button"))
  expect not tab.overflows_horizontally(css("html"))
  tab.click("Edit line 8")
  expect tab.is_focused("Text of the notes")
  expect tab.bounding_box(css(".code-line[data-line='8']")).y < 740.0
}

test "nothing that someone does at random breaks the page" {
  set_time_limit(120s)
  open_with().run_random_steps(60)
}

test "years of notes are reduced, and catch up when the typing pauses" {
  set_time_limit(120s)
  var notes = opening_with(clock: "Europe/London")
  for night in 0..5000 {
    notes.add("{time.Date.from_day_number(10_000 + night)} 22:00 A 2 V 3 B\n")
  }

  tab = open_with(notes: notes.trim())
  expect tab.is_visible("Download 5,000 rows")

  tab.press_in("Text of the notes", "ctrl+end")
  tab.press("Z")
  expect tab.is_visible("Download 5,000 rows")
  if each(true, false) { wait(1s) } else { tab.focus("Guide") }
  expect tab.is_visible("Download 4,999 rows")
}

test "the editor's own keys, Enter and Tab, are saved like any others" {
  tab = open_with()
  tab.press_in("Text of the notes", "ctrl+end")
  tab.press("enter")
  tab.press("tab")
  tab.reload()
  expect tab.value("Text of the notes") == "{small_log}\n  "
}

test "a problem far down the charts leads to its line" {
  tab = open_with(charts: "chart R Leo\nA 6.0{"\n".repeat(200)}B 64")
  tab.click(role(:tab, "Charts 1 to mend"))
  tab.click(css(".problems button"))
  expect 0.0 < tab.bounding_box(css(".code-line[data-line='202']")).y < 800.0
}
