import test_tabs { css }
import ../helpers { magnitudes, open_with, small_log, small_magnitudes }
import ../rules/fixtures { opening }

with test_tabs

const window_field = "Minutes within which estimates are combined"

test "the stages account for every note" {
  tab = open_with(notes: "{small_log}\nx 23:10 =A\n23:20 =Z\n23:90 =A")
  expect tab.texts(css(".stages strong")) == ["10 notes", "7 magnitudes", "7 rows", "1 to check"]
  expect tab.texts(css(".stages small"))[..2] == ["2 set aside or uncharted", "and 1 limit"]
}

test "a narrower window parts a mean, and one that can't be is refused" {
  tab = open_with()
  tab.type(window_field, "9")
  tab.press("enter")
  expect magnitudes(tab).starts_with("6.40 6.50 6.50 7.50")
  tab.type(window_field, "-1")
  tab.press("enter")
  tab.reload()
  expect tab.value(window_field) == "9"
}

test "a wider tolerance clears a stray, and changes no row" {
  tab = open_with()
  tab.type("Magnitudes by which a point may stray", "1")
  tab.press("enter")
  expect tab.is_visible("Nothing looks out of place") and tab.count(css(".doubt")) == 0
  expect magnitudes(tab) == small_magnitudes
}

test "Undo puts a setting back, in its field too" {
  tab = open_with()
  tab.type(window_field, "9")
  tab.click("Undo")
  expect tab.value(window_field) == "15" and magnitudes(tab).starts_with("6.45")
}

test "a line is one note, and each of its estimates is a magnitude or a limit" {
  tab = open_with(notes: "{opening}2024-03-09 21:00 <A, =B, B+1, B+2\nx 22:00 =A, =B\n23:00 =A, =Z")
  expect tab.texts(css(".stages strong")) == ["3 notes", "3 magnitudes", "2 rows", "0 to check"]
  expect tab.texts(css(".stages small"))[..2] == ["2 set aside or uncharted", "and 1 limit"]
}
