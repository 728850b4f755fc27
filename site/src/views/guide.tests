import test_tabs { css }
import ../helpers { magnitudes, open_with }

test "the guide's own examples make a notebook with nothing to mend" with test_tabs {
  notes = (heading_examples + note_examples).map(it => it.0).join("\n")
  charts = chart_examples.map(it => it.0).join("\n") + "\nchart R CrB\nA 6.0"
  tab = open_with(notes: notes, charts: charts)
  expect magnitudes(tab) == "5.98 6.55 5.80 6.33 <6.55 5.90"
    and not tab.screen().contains("to mend")
  expect tab.is_visible("Nothing looks out of place")

  tab.click("Guide")
  expect tab.is_visible("A time, and its estimates") and tab.is_visible("23:40 A3V1B, B-2")
  expect tab.has_text(css("dialog"), "to change your own, put another observer line above it")
  expect tab.is_visible("edition 1972") and tab.is_visible("B same as 2011 A")
  tab.press("escape")
  expect not tab.is_visible("A time, and its estimates")
}
