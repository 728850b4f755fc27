import test_tabs { css, open_blank_tab, role }
import ../helpers { downloaded_cells, editions_log, magnitudes, open_with, table_rows }
import ../rules/fixtures { opening, two_editions }

with test_tabs

test "the table and the download name each row's editions" {
  notes = "{editions_log}\nedition 1972\n21:10 =B\n22:00 Mira: =A"
  tab = open_with(notes: notes, charts: two_editions)
  expect table_rows(tab)[2..] == [
    "R Leo 2460379.4583 2024-03-09 23:00 6.00 Estimate ABC V = A 1972",
    "R Leo 2460380.3785 2024-03-10 21:05 7.10 Mean ABC A 2 V 3 B V = B 2011 / 1972",
    "Mira 2460380.4167 2024-03-10 22:00 3.00 Estimate ABC V = A",
  ]
  expect downloaded_cells(tab, "Download 5 rows").map(cells => cells[9..].join("|"))
    == ["Edition", "1972", "1972", "1972", "2011 / 1972", ""]
}

test "a notebook from before there were editions opens, as does one that names its only one" {
  (line, cell) = each(("", ""), (`edition 026.04\n`, " 026.04"))
  saved = `{"notes":"observer ABC\nclock UT\ndates evening\nstar R Leo\n2024-03-09 21:00 A2V3B",`
    + `"charts":"chart R Leo\n`
    + line
    + `A 6.0\nB 7.0","window_minutes":15,"tolerance":0.50}`
  tab = open_blank_tab()
  tab.store(:local, "notebook", saved)
  tab.visit("/")
  expect table_rows(tab)
    == ["R Leo 2460379.3750 2024-03-09 21:00 6.40 Estimate ABC A 2 V 3 B{cell}"]
  expect tab.count(css(".sequence li")) == 2 and not tab.screen().contains("to mend")
}

test "the table is filtered by edition" {
  tab = open_with(
    notes: "{editions_log}\nedition 1972\n21:10 =B\n22:00 Mira: =A",
    charts: two_editions,
  )
  tab.click("Filter by Edition")
  tab.click(role(:checkbox, "1972"))
  expect magnitudes(tab) == "6.40 <7.00 6.00"
  tab.click(role(:checkbox, "2011 / 1972"))
  expect magnitudes(tab) == "6.40 <7.00 6.00 7.10"
}

test "a line's estimates are all on its edition" {
  tab = open_with(
    notes: "{opening}edition 1972\n2024-03-09 21:00 A2V3B, B-5",
    charts: "chart R Leo\nedition 1972\nA 6.0\nB same as 2011 A\nedition 2011\nA 6.8",
  )
  expect table_rows(tab) == ["R Leo 2460379.3750 2024-03-09 21:00 6.31 Mean ABC A 2 V 3 B B-5 1972"]
  expect downloaded_cells(tab, "Download 1 row")[1].join("|")
    == "R Leo|2460379.3750|2024-03-09 21:00|6.31||2|ABC|A 2 V 3 B / B-5||1972"
}
