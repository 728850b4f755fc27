import json
import random
import test_tabs { BrowserTab, css, open_tab, role }
import ../helpers { click_dot, magnitudes, open_with, small_charts }
import ../rules/fixtures { opening }
import ../rules/notebook { Notebook }

with test_tabs

test "Edit line finds its line in a file whose lines end with CRLF" {
  notes = "{opening}2024-03-09\n21:00 =A\n22:00 =A\n23:00 =B\n23:30 =A"
  file = json.encode(Notebook { notes: notes.replace("\n", "\r\n"), charts: small_charts })
  tab = open_tab("/")
  tab.add_file("windows.json", "application/json", file.bytes)
  tab.type(css("input[type=file]"), "windows.json")
  click_dot(tab, 2)
  tab.click("Edit line 8")
  for key in ["#", "l", "o", "w"] { tab.press(key) }
  expect tab.value("Text of the notes") == notes.replace("=B", "=B#low")
}

// The field shows each kind of line end as \n.
table LineEnd | written: Str | shown: Str {
  lf          | "\n"         | "\n"
  crlf        | "\r\n"       | "\n"
  doubled     | "\r\r\n"     | "\n\n"
}

test "the caret goes to the end of the line named, however the lines end, in both sheets" {
  set_time_limit(120s)
  (even, odd) = each((LineEnd.crlf, LineEnd.crlf), (LineEnd.lf, LineEnd.doubled))
  (sheet, named) = (each("Notes", "Charts"), each(0, 3, 4))
  var written = "", expected = ""
  for at in 0..5 {
    (line, end) = (if at == named { "?" } else { "# χ 🌙" }, if at % 2 == 0 { even } else { odd })
    written.add("{line}{if at < 4 { end.written } else { "" }}")
    expected.add("{line.replace("?", "?z")}{if at < 4 { end.shown } else { "" }}")
  }

  tab = open_with(notes: written, charts: written)
  tab.click(role(:tab, "{sheet} 1 to mend"))
  tab.click(css(".problems button"))
  tab.press("z")
  expect tab.value("Text of the {sheet.lower_ascii()}") == expected
}

const notes_field = "Text of the notes"

fn type_keys(tab: BrowserTab, text: Str) {
  for char in text.chars {
    tab.press(match char {
      ' ' => "space"
      '\n' => "enter"
      else => "{char}"
    })
  }
}

test "the keys for undo and redo don't garble notes that a button has changed" {
  tab = open_with(notes: "{opening}2024-03-09 21:00 =A")
  tab.press_in(notes_field, "ctrl+end")
  type_keys(tab, "\n22:00 =B")
  tab.click("2460379.3750")
  tab.click("Set aside")
  tab.click(notes_field)
  for key in ["ctrl+z", "ctrl+z", "ctrl+shift+z"] {
    tab.press(key)
    expect tab.value(notes_field) == "{opening}x 2024-03-09 21:00 =A\n22:00 =B"
    expect magnitudes(tab) == "7.00"
  }
}

test "those keys undo and redo ordinary typing" {
  tab = open_with(notes: "{opening}2024-03-09 21:00 =A\n22:00 A+")
  tab.press_in(notes_field, "ctrl+end")
  tab.press("1")
  tab.press("ctrl+z")
  expect tab.value(notes_field).ends_with("\n22:00 A+") and magnitudes(tab) == "6.00"
  tab.press(each("ctrl+shift+z", "ctrl+y"))
  expect tab.value(notes_field).ends_with("\n22:00 A+1") and magnitudes(tab) == "6.00 6.10"
}

test "they don't go back to before the sheet was opened, though the toolbar's Undo does" {
  tab = open_with(notes: "{opening}2024-03-09 21:00 =A\n22:00 A+")
  tab.press_in(notes_field, "ctrl+end")
  tab.press("1")
  expect magnitudes(tab) == "6.00 6.10"
  for sheet in ["Charts", "Notes"] { tab.click(role(:tab, sheet)) }
  tab.press_in(notes_field, "ctrl+z")
  expect magnitudes(tab) == "6.00 6.10"
  tab.click("Undo")
  expect tab.value(notes_field).ends_with("\n22:00 A+") and magnitudes(tab) == "6.00"
  tab.press_in(notes_field, "ctrl+shift+z")
  expect magnitudes(tab) == "6.00"
  tab.click("Redo")
  expect magnitudes(tab) == "6.00 6.10"
}

fn stored(tab: BrowserTab) -> Notebook {
  json.decode<Notebook>(tab.stored(:local, "notebook") else panic("a notebook was stored"))
}

type Deed =
  | type_here
  | paste_here
  | other_sheet
  | set_aside
  | revise
  | revision_button
  | toolbar
  | other_tab

// Does what comes before the deed's keys, and returns them.
fn begin(tab: BrowserTab, deed: Deed, choice: Int) -> List<Str> {
  match deed {
    :type_here => {
      tab.press_in(css("#editor"), "ctrl+end")
      return ["enter", "#", "a", "space", "b", "backspace", "tab"][..choice + 4]
    }
    :revise => {
      tab.press_in("Magnitude of B", "ctrl+a")
      return [["1"], ["8"], ["7"], ["9"]][choice] + [".", "5"]
    }
    :paste_here => tab.paste(css("#editor"), "\n")
    :other_sheet => tab.click(css("[role=tab][aria-selected=false]"))
    :set_aside => {
      tab.press_in(css(".drawing"), "right")
      click_any(tab, "article:first-of-type button:last-child")
    }
    :revision_button =>
      click_any(tab, [".sequence button", ".revision button:last-child"][choice % 2])
    :toolbar => click_any(tab, "button[aria-label={["Undo", "Redo"][choice / 3]}]:enabled")
    :other_tab => {
      was = stored(tab)
      other = Notebook { notes: "{was.notes}\n# {choice}", charts: "{was.charts}\n# {choice}" }
      tab.store(:local, "notebook", json.encode(other))
    }
  }

  []
}

fn click_any(tab: BrowserTab, selector: Str) {
  if tab.count(css(selector)) > 0 { tab.click(css(selector)) }
}

test "whatever came before, undo and redo leave each sheet with a text that it has had" {
  set_time_limit(120s)
  var rng = random.new(each(0..4))
  tab = open_with(notes: "{opening}2024-03-09 21:00 =A\n22:00 =B")
  var had: List<Notebook> = [stored(tab)]
  for _ in 0..20 {
    for _ in 0..2 {
      keys = begin(tab, Deed.all[rng.below(Deed.all.size)], rng.below(4))
      had.push(stored(tab))
      for key in keys {
        tab.press(key)
        had.push(stored(tab))
      }
    }

    // The browser hears these keys wherever the focus is.
    if rng.chance(0.5) { tab.focus(css("#editor")) }
    for key in ["ctrl+z", "ctrl+z", "ctrl+shift+z", "ctrl+y", "ctrl+z"][..rng.between(1, 5)] {
      tab.press(key)
      now = stored(tab)
      expect had.map(it => it.notes).has(now.notes) and had.map(it => it.charts).has(now.charts)
      expect [now.notes, now.charts].has(tab.value(css("#editor")))
    }
  }
}

test "the keys go back and forth a word at a time, and leave the caret at the edit, in both sheets" {
  tab = open_with(notes: "χ\r\n# end", charts: "χ\r\n# end")
  tab.click(role(:tab, "{each("Notes", "Charts")} 1 to mend"))
  tab.press_in(css("#editor"), "ctrl+home")
  tab.press("end")
  type_keys(tab, "\n22:00 A+")
  tab.press("end")
  tab.press("1")
  tab.paste(css("#editor"), ", B")
  tab.press("?")
  typed = ["", "\n", "\n22:00", "\n22:00 A+", "\n22:00 A+1", "\n22:00 A+1, B", "\n22:00 A+1, B?"]
  for (key, at) in [5, 4, 3, 2, 1, 0, 0].map(it => ("ctrl+z", it))
      + [1, 2].map(it => ("ctrl+y", it)) {
    tab.press(key)
    expect tab.value(css("#editor")) == "χ{typed[at]}\n# end"
  }

  tab.press("!")
  tab.press("ctrl+y")
  expect tab.value(css("#editor")) == "χ\n22:00!\n# end"
}

// The code field answers Enter by itself, so it matters that the step has been ended before that.
test "a word after an indented new line is one step, and the new line is the one before" {
  tab = open_with(notes: "#\n ")
  tab.press_in(notes_field, "ctrl+end")
  type_keys(tab, "\n#")
  for text in ["#\n \n ", "#\n "] {
    tab.press("ctrl+z")
    expect tab.value(notes_field) == text
  }
}

test "typing can be undone after a button has changed the text, and after a star was revised" {
  tab = open_with(notes: "{opening}2024-03-09 21:00 =A\n22:00 B+1")
  tab.click("2460379.3750")
  tab.click("Set aside")
  tab.press_in(notes_field, "ctrl+end")
  tab.press("0")
  tab.type("Magnitude of B", "7.5")
  expect magnitudes(tab) == "8.50"
  for _ in 0..2 { tab.press_in(notes_field, "ctrl+z") }
  expect magnitudes(tab) == "7.60" and tab.is_focused(notes_field)
}

test "undo scrolls to what it changed" {
  tab = open_with(notes: "#")
  tab.press_in(notes_field, "ctrl+end")
  tab.paste(notes_field, "\n#".repeat(200))
  for key in ["ctrl+z", "ctrl+y"] { tab.press(key) }
  expect 0.0 < tab.bounding_box(css(".code-line[data-line='201']")).y < 800.0
  for key in ["!", "ctrl+home", "ctrl+z"] { tab.press(key) }
  expect 0.0 < tab.bounding_box(css(".code-line[data-line='201']")).y < 800.0
}
