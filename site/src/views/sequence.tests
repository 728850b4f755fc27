import json
import test_tabs { BrowserTab, css, role, wait }
import ../helpers {
  click_dot, click_limit, downloaded_cells, drawn_magnitudes, editions_log, magnitudes, open_with,
  places, small_charts, small_log, small_magnitudes, table_rows,
}
import ../rules/fixtures { opening, two_editions }
import ../rules/notebook { Notebook }

with test_tabs

fn revise(tab: BrowserTab, label: Str, magnitude: Str) {
  tab.type("Magnitude of {label}", magnitude)
  tab.press("enter")
}

test "revising a star redoes the rows that used it, and shows where they were" {
  tab = open_with()
  expect tab.texts(css(".sequence small")) == ["5 rows", "3 rows", "2 rows"]
  revise(tab, "B", "7.4")
  expect magnitudes(tab) == "6.53 6.50 7.70 6.70 <6.00 6.60 4.00"
  expect table_rows(tab)[2].contains("7.70 7.50")
  expect drawn_magnitudes(tab, ".dot:not(.dimmed)") == "6.53 7.70 6.70"
  expect drawn_magnitudes(tab, ".former") == "6.45 7.50 6.50"
  expect drawn_magnitudes(tab, ".level.revised path") == "7.40"
  expect drawn_magnitudes(tab, ".dimmed.dot") == "6.50 6.60"
  expect tab.is_visible("Revised: 3 of 6 rows changed.")
  expect tab.is_visible("Revising 1 comparison star changed 3 of the 7 rows.")

  written = downloaded_cells(tab, "Download only those").map(cells => "{cells[3]} {cells[4]}")
  expect written == ["Magnitude Was", "6.53 6.45", "7.70 7.50", "6.70 6.50"]
}

test "a revision is taken back by its button, by Undo or by the old magnitude" {
  tab = open_with()
  revise(tab, "A", "6.2")
  expect magnitudes(tab) == "6.59 6.70 7.50 6.60 <6.20 6.80 4.00"
  match each(0..3) {
    0 => tab.click("Put A back to 6.00")
    1 => tab.click("Undo")
    else => revise(tab, "A", "6")
  }

  expect magnitudes(tab) == small_magnitudes and tab.count(css(".former")) == 0
  expect tab.value("Magnitude of A").to_float() == 6.0
}

test "a magnitude that can't be one revises nothing" {
  tab = open_with()
  revise(tab, "B", each("54", "8.x", ""))
  tab.click("Mira")
  expect magnitudes(tab) == small_magnitudes and tab.value("Magnitude of B") == "4.00"
}

test "accepting a revision keeps the new magnitudes, and writes them into the chart" {
  tab = open_with()
  tab.click(role(:tab, "Charts"))
  revise(tab, "C", "8.2")
  expect tab.value("Text of the charts") == small_charts.replace("C 8.0", "C 8.00 -> 8.20")
  tab.click("Accept revisions")
  expect tab.value("Text of the charts") == small_charts.replace("C 8.0", "C 8.20")
  expect magnitudes(tab).starts_with("6.48 6.50 7.60") and tab.count(css(".former")) == 0
}

test "the keyboard too can find out what accepting a revision does" {
  tab = open_with(charts: small_charts.replace("C 8.0", "C 8.0 -> 8.2"))

  // Focusing this scrolls the page, and a scroll that's reported after Tab would hide the tooltip.
  tab.focus("Download only those")
  wait(1s)
  tab.press("tab")
  wait(1s)
  expect tab.is_focused("Accept revisions")
  expect tab.screen().contains("stops comparing with the old ones")
}

test "two revised stars are downloaded with the limit that they moved, and accepted together" {
  tab = open_with()
  revise(tab, "A", "6.2")
  revise(tab, "C", "8.2")
  revised = "6.61 6.70 7.60 6.60 <6.20 6.80 4.00"
  expect magnitudes(tab) == revised
  expect tab.is_visible("Revising 2 comparison stars changed 6 of the 7 rows.")

  written = downloaded_cells(tab, "Download only those").map(cells => "{cells[3]} {cells[4]}")
  expect written[1..]
    == ["6.61 6.45", "6.70 6.50", "7.60 7.50", "6.60 6.50", "<6.20 <6.00", "6.80 6.60"]

  tab.click("Accept revisions")
  expect magnitudes(tab) == revised and not tab.is_visible("Accept revisions")
}

test "Undo takes back one star's revision at a time" {
  tab = open_with()
  revise(tab, "B", "7.4")
  revise(tab, "A", "6.2")
  tab.click("Undo")
  expect magnitudes(tab) == "6.53 6.50 7.70 6.70 <6.00 6.60 4.00"
}

// Were it made on leaving the field, the revision's notice would push the table from under a click.
test "a revision is made as it's typed" {
  tab = open_with()
  tab.type("Magnitude of B", "7.4")
  expect magnitudes(tab).starts_with("6.53")
  tab.click("Magnitude")
  expect magnitudes(tab) == "4.00 <6.00 6.50 6.53 6.60 6.70 7.70"
}

test "the working uses the revised star, and a trail joins the point to where it was" {
  tab = open_with(charts: small_charts.replace("C 8.0", "C 8.0 -> 8.4"))
  tab.click("2460375.3750")
  expect tab.texts(css(".arithmetic")) == ["7.00 + 1/2 × 1.40 = 7.70"]
  expect tab.is_visible("A single estimate. It was 7.50 before the revision.")

  // Magnitude 7.50 is 239.2 pixels down, and 7.70 is 260.3.
  expect (tab.attribute(css(".trail"), "d") else "").ends_with(" 239.2 V260.3 ")
}

test "a field takes a whole number, and writes it into the chart with its point" {
  tab = open_with()
  tab.click(role(:tab, "Charts"))
  revise(tab, "C", "9")
  expect tab.value("Text of the charts") == small_charts.replace("C 8.0", "C 8.00 -> 9.00")
  expect magnitudes(tab) == "6.58 6.50 8.00 6.50 <6.00 6.60 4.00"
}

const chooser = "Edition of the chart"

fn showing(tab: BrowserTab) -> Text {
  "{tab.value(chooser)}: {tab.value("Magnitude of A")} {tab.value("Magnitude of B")}"
}

test "the stars and their lines show one edition at a time, starting with the last" {
  charts =
    "chart R Leo\nedition 2011\nA 6.2\nB 7.5\nedition 1972\nA 6.0\nB 7.0\nC 7.9\nchart Mira\nB 4.0"
  tab = open_with(notes: small_log.replace("R Leo", "R Leo\nedition 1972"), charts: charts)
  expect showing(tab) == "1972: 6.00 7.00" and tab.texts(css(".level")) == ["A", "B", "C"]
  expect drawn_magnitudes(tab, ".axes + .level path") == "6.00"

  tab.type(chooser, "Edition 2011")
  expect showing(tab) == "2011: 6.20 7.50" and tab.texts(css(".level")) == ["A", "B"]
  expect drawn_magnitudes(tab, ".axes + .level path") == "6.20"
  expect tab.texts(css(".sequence small")) == ["0 rows", "0 rows"]

  tab.click("Mira")
  expect not tab.is_visible(chooser) and tab.texts(css(".level")) == ["B"]
}

test "choosing a point shows its first note's edition, and another can still be chosen" {
  tab = open_with(notes: "{editions_log}\nedition 1972\n20:55 =B", charts: two_editions)
  expect showing(tab) == "2011: 6.80 7.80"
  click_dot(tab, 2)
  expect showing(tab) == "1972: 6.00 7.00"
  tab.type(chooser, "Edition 2011")
  expect showing(tab) == "2011: 6.80 7.80" and tab.is_visible("Close the working")
  tab.click("2460380.3733")
  expect showing(tab) == "1972: 6.00 7.00"
}

test "the edition that was chosen last, by itself or with a point, shows until a variable is" {
  tab = open_with(notes: "{opening}edition 1972\n2024-03-09 21:00 =B", charts: two_editions)
  expect tab.value(chooser) == "2011"
  tab.click("2460379.3750")
  expect tab.value(chooser) == "1972"
  tab.type(chooser, "Edition 2011")
  tab.click("Close the working")
  expect tab.value(chooser) == "2011"
  tab.click("2460379.3750")
  expect tab.value(chooser) == "1972"
  for variable in ["Mira", "R Leo"] { tab.click(variable) }
  expect tab.value(chooser) == "2011"
}

test "it stays while the caret is on a line with no point, but not for another notebook" {
  tab = open_with(notes: "{opening}edition 1972\n2024-03-09 21:00 =B", charts: two_editions)
  if each(true, false) { tab.click("2460379.3750") } else { tab.type(chooser, "Edition 1972") }
  tab.press_in("Text of the notes", "ctrl+home")
  expect tab.value(chooser) == "1972" and not tab.is_visible("Close the working")

  other = json.encode(Notebook { notes: "", charts: two_editions })
  tab.add_file("other.json", "application/json", other.bytes)
  tab.type(css("input[type=file]"), "other.json")
  tab.click("Replace")
  expect tab.value(chooser) == "2011"
}

test "if the chosen edition is taken off the chart, the last one shows" {
  tab = open_with(notes: editions_log, charts: two_editions)
  tab.type(chooser, "Edition 1972")
  tab.click(role(:tab, "Charts"))
  tab.type("Text of the charts", two_editions.replace("1972", "1973"))
  expect showing(tab) == "2011: 6.80 7.80"
}

test "a link is downloaded as a revision, is accepted, and then revises the star that it names" {
  tab = open_with(
    notes: editions_log,
    charts: two_editions.replace("B 7.0", "B 7.0 -> same as 2011 A"),
  )
  expect tab.is_visible("Revised: 2 of 4 rows changed.")
  expect downloaded_cells(tab, "Download only those")
      .map(cells => "{cells[3]} {cells[4]} {cells[9]}")
    == ["Magnitude Was Edition", "6.32 6.40 1972", "<6.80 <7.00 1972"]

  tab.click(role(:tab, "Charts"))
  tab.click("Accept revisions")
  accepted = two_editions.replace("B 7.0", "B same as 2011 A")
  expect tab.value("Text of the charts") == accepted
  expect magnitudes(tab) == "6.32 <6.80 6.00 7.20" and tab.count(css(".former")) == 0
  expect tab.texts(css(".sequence small")) == ["3 rows", "1 row"]
  tab.type(chooser, "Edition 1972")
  expect tab.texts(css(".sequence small")) == ["2 rows", "3 rows"]
  expect tab.texts(css(".same-as")) == ["same as 2011 A"]

  revise(tab, "B", "7.3")
  expect tab.value("Text of the charts") == accepted.replace("A 6.8", "A 6.80 -> 7.30")
  expect table_rows(tab).map(it => it.words().list()[5..7].join(" "))
    == ["6.52 6.32", "<7.30 <6.80", "6.00 Estimate", "7.50 7.20"]
  expect tab.is_visible("Revising 1 comparison star changed 3 of the 4 rows.")
  expect places(tab, ".dot:not(.dimmed)").size == 2 and places(tab, ".dimmed.dot").size == 1

  tab.click("Put B back to 6.80")
  expect tab.value("Text of the charts") == accepted.replace("A 6.8", "A 6.80")
}

test "a link that was made as a revision can be taken back" {
  tab = open_with(
    notes: editions_log,
    charts: two_editions.replace("B 7.0", "B 7.0 -> same as 2011 A"),
  )
  tab.type(chooser, "Edition 1972")
  tab.click("Put B back to 7.00")
  expect magnitudes(tab) == "6.40 <7.00 6.00 7.20" and tab.count(css(".same-as")) == 0
}

test "taking back a link leaves what was typed as a revision of the star that it named" {
  tab = open_with(
    notes: "{opening}edition 1972\n2024-03-09 21:00 =B\nedition 2011\n2024-03-10 21:00 =A",
    charts: two_editions.replace("B 7.0", "B 7.0 -> same as 2011 A"),
  )
  expect magnitudes(tab) == "6.80 6.80"
  tab.type(chooser, "Edition 1972")
  revise(tab, "B", "7.2")
  expect magnitudes(tab) == "7.20 7.20"

  tab.click("Put B back to 7.00")
  expect table_rows(tab).map(it => it.words().list()[5..7].join(" "))
    == ["7.00 Estimate", "7.20 6.80"]
  tab.click(role(:tab, "Charts"))
  expect tab.value("Text of the charts")
    == two_editions.replace("B 7.0", "B 7.00").replace("A 6.8", "A 6.80 -> 7.20")
}

test "revising a star redoes a line that used it in any of its estimates" {
  tab = open_with(notes: "{opening}2024-03-09 21:00 A+4, A1V3C\n22:00 A1V1B, B-3")
  expect magnitudes(tab) == "6.45 6.60"
  expect tab.texts(css(".sequence small")) == ["2 rows", "1 row", "1 row"]
  revise(tab, "C", "8.4")
  expect magnitudes(tab) == "6.50 6.60" and table_rows(tab)[0].contains("6.50 6.45")

  written = downloaded_cells(tab, "Download only those").map(cells => "{cells[3]} {cells[4]}")
  expect written == ["Magnitude Was", "6.50 6.45"]
}

const joined_across_editions =
  "{opening}edition 1972\n2024-03-09 21:00 =B\nedition 2011\n21:05 =A, <B"

test "a limit shows its own edition, though the rest of its line is in a row of another" {
  tab = open_with(notes: joined_across_editions, charts: two_editions)
  expect magnitudes(tab) == "6.90 <7.80"
  tab.type(chooser, "Edition 1972")
  match each(0..3) {
    0 => tab.click("2460379.3785")
    1 => for _ in 0..2 { tab.press_in(css(".drawing"), "right") }
    else => click_limit(tab, 0)
  }

  expect showing(tab) == "2011: 6.80 7.80"
  revise(tab, "B", "7.9")
  expect magnitudes(tab) == "6.90 <7.90" and table_rows(tab)[1].contains("<7.90 <7.80")
  tab.click("2460379.3767")
  expect showing(tab) == "1972: 6.00 7.00"
  tab.click("Close the working")
  expect showing(tab) == "1972: 6.00 7.00"
}

// The working begins with the point's first note.
fn expect_the_chosen_points_edition(tab: BrowserTab) {
  expect tab.texts(css(".edition"))[0] == "On edition {tab.value(chooser)}."
}

type Way = table_row | arrow_key | check | caret | edit_line | set_aside

test "however any point is chosen, the stars are on its first note's edition" {
  set_time_limit(120s)

  // Each night's second line is on the other edition. An evening's 09:00 is listed to check.
  var notes = Text(opening)
  for night, second_line in ["=A, <B", "<B, =A", "<A, <B, =A", "=B, <A, =A"] {
    (first, second) = if night % 2 == 0 { ("1972", "2011") } else { ("2011", "1972") }
    notes.add("edition {first}\n2024-03-0{night + 1} 09:00 =B\n")
    notes.add("edition {second}\n09:05 {second_line}\n")
  }

  tab = open_with(notes: notes, charts: two_editions)
  way = Way.all[each(0..Way.all.size)]
  expect table_rows(tab).size == 9
  for number in 1..=9 {
    row = css(".submission tbody tr:nth-child({number}) .row-link")
    match way {
      :table_row => tab.click(row)
      :arrow_key => tab.press_in(css(".drawing"), "right")
      :check => tab.click(css(".checks button", text: tab.texts(css(".checks button"))[number - 1]))
      :caret => {
        // Every other line from the sixth is one of the eight that have notes.
        tab.press_in("Text of the notes", "ctrl+home")
        for _ in 0..5 + 2 * (number % 8) { tab.press("down") }
      }
      :edit_line => {
        tab.click(row)
        tab.click(css("article:last-of-type button", showing: "Edit line"))
      }
      :set_aside => {
        tab.click(row)
        tab.click(css("article:last-of-type button", text: "Set aside"))
        expect_the_chosen_points_edition(tab)
        tab.click("Put back")
      }
    }

    expect_the_chosen_points_edition(tab)
    if way == :check { tab.click("Close the working") }
  }
}

test "that holds too when the results are waiting for a pause in a long notebook" {
  tab = open_with(notes: "# {"haze ".repeat(7000)}\n{editions_log}", charts: two_editions)
  tab.press_in("Text of the notes", "ctrl+end")
  tab.paste("Text of the notes", "\nedition 1972\n23:00 =A")
  wait(1s)
  expect tab.texts(css(".edition")) == ["On edition 1972."] and tab.value(chooser) == "1972"
}

test "the keys for undo and redo take a typed revision back to the very text that was there" {
  tab = open_with()
  tab.click(role(:tab, "Charts"))
  tab.press_in("Magnitude of B", "ctrl+a")
  for key in ["8", ".", "5", "ctrl+z"] { tab.press(key) }
  expect tab.value("Text of the charts") == small_charts and tab.value("Magnitude of B") == "7.00"
  tab.press("ctrl+shift+z")
  expect tab.value("Text of the charts") == small_charts.replace("B 7.0", "B 7.00 -> 8.50")
  expect tab.value("Magnitude of B") == "8.50"
}

test "they bring back a magnitude that was wiped out" {
  tab = open_with()
  tab.type("Magnitude of B", "7.4")
  tab.focus("Magnitude of A")
  tab.press_in("Magnitude of B", "ctrl+a")
  for key in [each("backspace", "x"), "ctrl+z"] { tab.press(key) }
  expect tab.value("Magnitude of B") == "7.40" and tab.is_focused("Magnitude of B")
  tab.press("ctrl+z")
  expect tab.value("Magnitude of B") == "7.00" and magnitudes(tab) == small_magnitudes
}
