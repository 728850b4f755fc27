import test_tabs { BrowserTab, css, in_row, open_tab, role, wait }
import ../helpers {
  click_dot, click_limit, drawn_magnitudes, editions_log, magnitudes, open_with, places, small_log,
  small_magnitudes, table_rows,
}
import ../rules/fixtures { opening, opening_with, two_editions }

with test_tabs

test "a mean shows the working for each of its notes" {
  tab = open_with()
  click_dot(tab, 0)
  expect tab.texts(css(".inspector h2")) == ["6.45 at JD 2460371.3785, by ABC"]
  expect tab.is_visible("The mean of 2 estimates that were made together.")
  expect tab.texts(css(".arithmetic")) == ["6.00 + 2/5 × 1.00 = 6.40", "6.00 + 1/4 × 2.00 = 6.50"]
  expect tab.texts(css(".ruler text"))[..6].join(" ") == "A 6.00 B 7.00 V 6.40"
  expect tab.attribute(css("article:first-of-type .variable circle"), "cx") == "92"
  expect tab.count(css(".edition")) == 0

  click_dot(tab, 1)
  expect tab.texts(css(".time-steps li")).join(", ")
    == "01:00 on the night of 3 Mar, 4 Mar 2024 01:00 UT+1, 4 Mar 2024 00:00 UT, JD 2460373.5000"
}

test "a stray leads to its note, which can be set aside and put back" {
  tab = open_with()
  expect tab.texts(css(".checks li"))
    == ["R Leo 7.50 Fainter than the nights around it, by 0.95. Line 8 · ABC · 5 Mar 2024 21:00 UT"]
  tab.click(css(".checks button"))
  tab.click("Set aside")
  expect tab.value("Text of the notes").contains("\nx 2024-03-05 22:00 B 1 V 1 C  # haze\n")
  expect magnitudes(tab) == "6.45 6.50 6.50 <6.00 6.60 4.00"
  expect drawn_magnitudes(tab, ".cross") == "7.50"

  tab.click("Put back")
  expect magnitudes(tab) == small_magnitudes
  tab.click("Close the working")
  expect tab.is_visible("1 point to check")
}

test "setting one note of a mean aside leaves the other" {
  tab = open_with()
  click_dot(tab, 0)
  tab.click(in_row("A 1 V 3 C", "Set aside"))
  expect magnitudes(tab).starts_with("6.40 6.50") and tab.is_visible("Put back")
}

test "a stray can be mended in place, and the curve follows the caret" {
  tab = open_with(notes: small_log.replace(" # haze", ""))
  tab.click(role(:tab, "Charts"))
  click_dot(tab, 2)
  tab.click("Edit line 8")
  for key in ["backspace", "A"] { tab.press(key) }
  expect tab.texts(css(".arithmetic")) == ["7.00 − 1/2 × 1.00 = 6.50"]
  expect tab.is_visible("B is written as the brighter star, but A is.")

  for _ in 0..4 { tab.press("down") }
  expect tab.is_visible("As bright as B, which is 4.00")
  expect tab.texts(css(".stars [aria-pressed=true]")) == ["Mira"]
}

test "a row of the table leads to its point" {
  tab = open_with()
  tab.click("2460379.3750")
  expect tab.is_visible("A limit, which is never averaged.")
  expect drawn_magnitudes(tab, ".reticle") == "6.00"
}

test "the notebook scrolls to a note that's far down" {
  tab = open_tab("/")
  tab.click(css(".checks button", showing: "Line 261"))
  wait(100ms)
  expect 100.0 < tab.bounding_box(css(".code-line[data-line='261']")).y < 700.0
}

test "a time that goes backward is listed to check, with both lines" {
  tab = open_with(notes: opening_with(dates: "calendar") + "2024-03-09\n23:50 =A\n00:05 =B")
  flag = "Line 7 is earlier than line 6. Was it made on a later date?"
  expect tab.texts(css(".checks li")) == ["R Leo 7.00 {flag} Line 7 · ABC · 9 Mar 2024 00:05 UT"]
  expect magnitudes(tab) == "7.00 6.00" and tab.texts(css(".magnitude:has(.flag)")) == ["7.00"]
  tab.click(css(".checks button"))
  expect tab.texts(css(".doubt-text")) == [flag]
}

test "the working names each note's edition, and any link that it used" {
  tab = open_with(
    notes: "{editions_log}\nedition 1972\n21:05 A1V1B\n21:10 =A",
    charts: two_editions.replace("B 7.0", "B {each("", "7.0 -> ")}same as 2011 A"),
  )
  click_dot(tab, 2)
  expect tab.texts(css(".edition"))
    == ["On edition 2011.", "On edition 1972. B is the same as 2011 A.", "On edition 1972."]
  expect tab.texts(css(".arithmetic"))
    == ["6.80 + 2/5 × 1.00 = 7.20", "6.00 + 1/2 × 0.80 = 6.40", "As bright as A, which is 6.00"]
}

test "the working shows a line once, with each of its estimates' arithmetic" {
  tab = open_with(notes: "{opening}2024-03-09 21:00 A2V3B{each(",", ";")} B-5 # haze")
  expect tab.is_visible("Nothing looks out of place") and not tab.screen().contains("to mend")
  tab.click("2460379.3750")
  expect tab.texts(css(".inspector h2")) == ["6.45 at JD 2460379.3750, by ABC"]
  expect tab.is_visible("The mean of 2 estimates that were made together.")
  expect tab.texts(css(".arithmetic")) == ["6.00 + 2/5 × 1.00 = 6.40", "7.00 − 0.50 = 6.50"]
  expect tab.texts(css("article code")) == ["A 2 V 3 B, B-5"]
  expect tab.texts(css("article em")) == ["haze"] and tab.count(css(".time-steps")) == 1
}

test "a line is set aside whole, and put back whole" {
  tab = open_with(notes: "{opening}2024-03-09 21:00 A2V3B, B-5\n21:12 A1V2C")
  tab.click("2460379.3778")
  tab.click(in_row("A 2 V 3 B, B-5", "Set aside"))
  expect tab.value("Text of the notes") == "{opening}x 2024-03-09 21:00 A2V3B, B-5\n21:12 A1V2C"
  expect table_rows(tab) == ["R Leo 2460379.3833 2024-03-09 21:12 6.67 Estimate ABC A 1 V 2 C"]
  expect tab.texts(css(".inspector h2")) == ["6.45 at JD 2460379.3750, by ABC"]
  expect tab.count(css(".arithmetic")) == 2

  tab.click("Put back")
  expect magnitudes(tab) == "6.52" and tab.count(css(".arithmetic")) == 3
}

test "the working names a link that only a line's later estimate used" {
  tab = open_with(
    notes: "{opening}edition 1972\n2024-03-09 21:00 A+4, B-5, B-4",
    charts: two_editions.replace("B 7.0", "B same as 2011 A"),
  )
  tab.click("2460379.3750")
  expect tab.texts(css(".edition")) == ["On edition 1972. B is the same as 2011 A."]
}

const parted_log = "{opening}2024-03-09 21:00 A2V3B, <A, B-5, <C"
const several_points = "Line 5 gives more than one point, and is set aside as a whole."

fn chosen(tab: BrowserTab) -> Text { tab.texts(css("article code")).join(" / ") }

test "each of a line's rows leads to its own working" {
  tab = open_with(notes: parted_log)
  expect magnitudes(tab) == "6.45 <6.00 <8.00"
  for (number, written) in [(2, "<A"), (1, "A 2 V 3 B, B-5"), (3, "<C")] {
    link = ".submission tbody tr:nth-child({number}) .row-link"
    tab.click(css(link))
    expect chosen(tab) == written and tab.is_visible(several_points)
    expect tab.count(css(".row-link[aria-current=true]")) == 1
    expect tab.attribute(css(link), "aria-current") == "true"
  }
}

test "the arrows step through a line's points, and a click finds its limit" {
  tab = open_with(notes: "{parted_log}\n22:00 =B")
  for written in ["A 2 V 3 B, B-5", "<A", "<C", "V = B"] {
    tab.press_in(css(".drawing"), "right")
    expect chosen(tab) == written
  }

  expect not tab.screen().contains("gives more than one point")
  click_limit(tab, 1)
  expect chosen(tab) == "<C"
}

test "two flagged rows of one line are each listed to check" {
  tab = open_with(notes: "{opening}2024-03-09 9:40 =B, <A")
  expect tab.texts(css(".checks strong")) == ["R Leo 7.00", "R Leo <6.00"]
  tab.click(css(".checks button", showing: "<6.00"))
  expect chosen(tab) == "<A"
}

test "a line's limit stays chosen while it's set aside or edited, until it's taken off the line" {
  tab = open_with(notes: parted_log)
  tab.click(css(".submission tbody tr:nth-child(3) .row-link"))
  tab.click("Set aside")
  expect magnitudes(tab) == "" and places(tab, ".cross").size == 3
  expect chosen(tab) == "<C" and tab.is_visible(several_points)
  tab.click("Put back")
  expect magnitudes(tab) == "6.45 <6.00 <8.00"

  tab.click("Edit line 5")
  for key in ["backspace", "B"] { tab.press(key) }
  expect chosen(tab) == "<B"
  for _ in 0..4 { tab.press("backspace") }
  expect chosen(tab) == "A 2 V 3 B, B-5"
}
