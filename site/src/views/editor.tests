import json
import test_tabs { css, open_tab }
import ../helpers { click_dot, small_charts }
import ../rules/notebook { Notebook }

with test_tabs

test "Edit line finds its line in a file whose lines end with CRLF" {
  notes = "observer ABC\nclock UT\ndates evening\nstar R Leo\n"
    + "2024-03-09\n21:00 =A\n22:00 =A\n23:00 =B\n23:30 =A"
  file = json.encode(Notebook { notes: notes.replace("\n", "\r\n"), charts: small_charts })
  tab = open_tab("/")
  tab.add_file("windows.json", "application/json", file.bytes)
  tab.type(css("input[type=file]"), "windows.json")
  click_dot(tab, 2)
  tab.click("Edit line 8")
  for key in ["#", "l", "o", "w"] { tab.press(key) }
  expect tab.value("Text of the notes") == notes.replace("=B", "=B#low")
}
