import csv
import test_tabs { BrowserTab, css, role, wait }
import ../helpers { drawn_magnitudes, magnitudes, open_with, small_charts, table_rows }

with test_tabs

const unrevised = "6.45 6.50 7.50 6.50 <6.00 6.60 4.00"

fn revise(tab: BrowserTab, label: Str, magnitude: Str) {
  tab.type("Magnitude of {label}", magnitude)
  tab.press("enter")
}

test "revising a star redoes the rows that used it, and shows where they were" {
  tab = open_with()
  expect tab.texts(css(".sequence small")) == ["5 rows", "3 rows", "2 rows"]
  revise(tab, "B", "7.4")
  expect magnitudes(tab) == "6.53 6.50 7.70 6.70 <6.00 6.60 4.00"
  expect table_rows(tab)[2].contains("7.70 7.50")
  expect drawn_magnitudes(tab, ".dot:not(.dimmed)") == "6.53 7.70 6.70"
  expect drawn_magnitudes(tab, ".former") == "6.45 7.50 6.50"
  expect drawn_magnitudes(tab, ".level.revised path") == "7.40"
  expect drawn_magnitudes(tab, ".dimmed.dot") == "6.50 6.60"
  expect tab.is_visible("Revised: 3 of 6 rows changed.")
  expect tab.is_visible("Revising 1 comparison star changed 3 of the 7 rows.")

  tab.click("Download only those")
  written = csv.rows(tab.downloads()[0].text(), ',').map(cells => "{cells[3]} {cells[4]}")
  expect written == ["Magnitude Was", "6.53 6.45", "7.70 7.50", "6.70 6.50"]
}

test "a revision is taken back by its button, by Undo or by the old magnitude" {
  tab = open_with()
  revise(tab, "A", "6.2")
  expect magnitudes(tab) == "6.59 6.70 7.50 6.60 <6.20 6.80 4.00"
  match each(0..3) {
    0 => tab.click("Put A back to 6.00")
    1 => tab.click("Undo")
    else => revise(tab, "A", "6")
  }

  expect magnitudes(tab) == unrevised and tab.count(css(".former")) == 0
  expect tab.value("Magnitude of A").to_float() == 6.0
}

test "a magnitude that can't be one revises nothing" {
  tab = open_with()
  revise(tab, "B", each("54", "8.x", ""))
  tab.click("Mira")
  expect magnitudes(tab) == unrevised and tab.value("Magnitude of B") == "4.00"
}

test "accepting a revision keeps the new magnitudes, and writes them into the chart" {
  tab = open_with()
  tab.click(role(:tab, "Charts"))
  revise(tab, "C", "8.2")
  expect tab.value("Text of the charts") == small_charts.replace("C 8.0", "C 8.00 -> 8.20")
  tab.click("Accept revisions")
  expect tab.value("Text of the charts") == small_charts.replace("C 8.0", "C 8.20")
  expect magnitudes(tab).starts_with("6.48 6.50 7.60") and tab.count(css(".former")) == 0
}

test "the keyboard too can find out what accepting a revision does" {
  tab = open_with(charts: small_charts.replace("C 8.0", "C 8.0 -> 8.2"))
  tab.press_in("Download only those", "tab")
  wait(1s)
  expect tab.is_focused("Accept revisions")
  expect tab.screen().contains("stops comparing with the old ones")
}

test "two revised stars are downloaded with the limit that they moved, and accepted together" {
  tab = open_with()
  revise(tab, "A", "6.2")
  revise(tab, "C", "8.2")
  revised = "6.61 6.70 7.60 6.60 <6.20 6.80 4.00"
  expect magnitudes(tab) == revised
  expect tab.is_visible("Revising 2 comparison stars changed 6 of the 7 rows.")

  tab.click("Download only those")
  written = csv.rows(tab.downloads()[0].text(), ',').map(cells => "{cells[3]} {cells[4]}")
  expect written[1..]
    == ["6.61 6.45", "6.70 6.50", "7.60 7.50", "6.60 6.50", "<6.20 <6.00", "6.80 6.60"]

  tab.click("Accept revisions")
  expect magnitudes(tab) == revised and not tab.is_visible("Accept revisions")
}

test "Undo takes back one star's revision at a time" {
  tab = open_with()
  revise(tab, "B", "7.4")
  revise(tab, "A", "6.2")
  tab.click("Undo")
  expect magnitudes(tab) == "6.53 6.50 7.70 6.70 <6.00 6.60 4.00"
}

// Were it made on leaving the field, the revision's notice would push the table from under a click.
test "a revision is made as it's typed" {
  tab = open_with()
  tab.type("Magnitude of B", "7.4")
  expect magnitudes(tab).starts_with("6.53")
  tab.click("Magnitude")
  expect magnitudes(tab) == "4.00 <6.00 6.50 6.53 6.60 6.70 7.70"
}

test "the working uses the revised star, and a trail joins the point to where it was" {
  tab = open_with(charts: small_charts.replace("C 8.0", "C 8.0 -> 8.4"))
  tab.click("2460375.3750")
  expect tab.texts(css(".arithmetic")) == ["7.00 + 1/2 × 1.40 = 7.70"]
  expect tab.is_visible("A single estimate. It was 7.50 before the revision.")

  // Magnitude 7.50 is 239.2 pixels down, and 7.70 is 260.3.
  expect (tab.attribute(css(".trail"), "d") else "").ends_with(" 239.2 V260.3 ")
}

test "a field takes a whole number, and writes it into the chart with its point" {
  tab = open_with()
  tab.click(role(:tab, "Charts"))
  revise(tab, "C", "9")
  expect tab.value("Text of the charts") == small_charts.replace("C 8.0", "C 8.00 -> 9.00")
  expect magnitudes(tab) == "6.58 6.50 8.00 6.50 <6.00 6.60 4.00"
}
