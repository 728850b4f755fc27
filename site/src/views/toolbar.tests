import test_tabs { BrowserTab, css, open_tab, role, wait }
import ../helpers { click_dot, magnitudes, open_with, paste_over, small_log, small_magnitudes }

with test_tabs

fn start_new(tab: BrowserTab, which: Str) {
  tab.click("New")
  tab.click(role(:menuitem, which))
}

test "Undo takes back a burst of typing, and then the step before it" {
  tab = open_with()
  click_dot(tab, 2)
  tab.click("Set aside")
  crossed = tab.value("Text of the notes")
  tab.press_in("Text of the notes", "ctrl+end")
  for key in ["+", "backspace", "backspace", "Z"] { tab.press(key) }
  expect tab.is_visible(role(:tab, "Notes 1 to mend"))

  tab.click("Undo")
  expect tab.value("Text of the notes") == crossed
  tab.click("Undo")
  expect magnitudes(tab) == small_magnitudes and tab.is_disabled("Undo")
  tab.click("Redo")
  expect tab.value("Text of the notes") == crossed
}

test "Undo brings back notes that were wiped out just after they were typed" {
  tab = open_with(notes: "")
  tab.focus("Text of the notes")
  for key in ["a", "enter", "b", "ctrl+a", "z"] { tab.press(key) }
  tab.click("Undo")
  expect tab.value("Text of the notes") == "a\nb"
}

test "however a selection is lost, one Undo brings back the text as it was just before" {
  set_time_limit(120s)
  tab = open_with()
  sheet = each("Notes", "Charts")
  field = "Text of the {sheet.lower_ascii()}"
  tab.click(role(:tab, sheet))
  for selection in ["ctrl+a", "shift+home"] {
    for loss in ["z", "backspace", "enter", "paste"] {
      tab.press_in(field, "ctrl+end")
      tab.paste(field, "\n# χ")
      tab.press("!")
      written = tab.value(field)

      tab.press(selection)
      if loss == "paste" { tab.paste(field, "# more\n".repeat(99)) } else { tab.press(loss) }
      tab.press("y")
      tab.click("Undo")
      expect tab.value(field) == written
    }
  }
}

test "Undo can't erase another tab's work" {
  (first, second) = (open_with(), open_tab("/"))
  paste_over(first, "Text of the notes", small_log.replace("A+5", "A+7"))
  expect first.is_enabled("Undo")
  paste_over(second, "Text of the notes", small_log.replace("A+5", "A+8"))
  expect first.is_disabled("Undo")
}

test "someone's own notebook is only replaced if they say so" {
  tab = open_with()
  start_new(tab, "Empty notebook")
  tab.click("Cancel")
  expect magnitudes(tab) == small_magnitudes

  start_new(tab, "Empty notebook")
  tab.click("Replace")
  expect tab.value("Text of the notes") == ""
  start_new(tab, "Sample notebook")
  expect tab.is_visible("Download 268 rows")
}

test "a saved notebook opens in another browser, and any other file is refused" {
  first = open_with()
  first.click("Save")
  second = open_tab("/", browser: "laptop")
  second.add_file("saved.json", "application/json", first.downloads()[0].body)
  second.add_file("other.json", "application/json", `{"notes": 3}`)

  second.type(css("input[type=file]"), "other.json")
  expect second.has_text(css(".toast"), "That isn't a notebook")
  expect second.is_visible("Download 268 rows")
  second.type(css("input[type=file]"), "saved.json")
  expect magnitudes(second) == small_magnitudes
}

test "the page goes on working when the browser can't save" {
  tab = open_with()
  tab.set_storage_full(true)
  paste_over(tab, "Text of the notes", small_log.replace("A+5", "A+7 # a longer line"))
  wait(1s)
  expect magnitudes(tab).starts_with("6.45 6.70") and tab.screen().contains("be saved")
}
