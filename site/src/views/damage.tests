import json
import test_tabs { BrowserTab, css, open_blank_tab, open_tab }
import ../helpers { open_with, paste_over, small_charts, small_log }
import ../rules/notebook { Notebook }

with test_tabs

const whole = json.encode(Notebook { notes: "# χ Cyg\r\n{small_log}", charts: small_charts })
const half = Text(whole.first_bytes(whole.size / 2))

fn open_damaged(text: Str) -> BrowserTab {
  tab = open_blank_tab()
  tab.store(:local, "notebook", text)
  tab.visit("/")
  tab
}

// Downloads each text that's on offer.
fn offered(tab: BrowserTab) -> List<Text> {
  before = tab.downloads().size
  for at in 0..tab.count(css(".damage")) {
    tab.click(css(".damage:nth-child({at + 1}) button", text: "Download the damaged text"))
  }

  tab.downloads()[before..].map(it => it.body.utf8_lossy())
}

fn dismiss_first(tab: BrowserTab) {
  tab.click(css(".damage:first-child button", text: "Dismiss"))
}

test "a damaged notebook is offered through edits and reloads, until it's dismissed" {
  tab = open_damaged(half)
  expect tab.is_visible("Your saved notebook couldn't be read.") and offered(tab) == [half]
  paste_over(tab, "Text of the notes", small_log)
  expect offered(tab) == [half]
  tab.reload()
  expect offered(tab) == [half]

  dismiss_first(tab)
  expect offered(tab) == []
  tab.reload()
  expect offered(tab) == [] and tab.value("Text of the notes") == small_log
  expect tab.stored(:local, "notebook.dismissed") == half
}

test "a first visit, or a sound notebook, says nothing of damage" {
  tab = if each(true, false) { open_tab("/") } else { open_with() }
  expect not tab.screen().contains("couldn't be read")
}

test "any damage is offered, and can be dismissed before anything is typed" {
  text = each(Text(""), `{"notes": 3}`, whole.replace(":15", ":999"))
  tab = open_damaged(text)
  tab.reload()
  expect offered(tab) == [text]
  dismiss_first(tab)
  tab.reload()
  expect offered(tab) == [] and tab.is_visible("Download 268 rows")
}

test "a second damaged notebook doesn't take the place of the first" {
  tab = open_damaged(half)
  paste_over(tab, "Text of the notes", "# one")
  tab.store(:local, "notebook", "again")
  paste_over(tab, "Text of the notes", "# two")
  tab.reload()
  found = offered(tab)
  expect found.sorted() == ["again", half]
  dismiss_first(tab)
  expect offered(tab) == found[1..]
}

test "every tab has the offer, until one of them dismisses it" {
  (first, second) = (open_with(), open_tab("/"))
  first.store(:local, "notebook", half)
  expect offered(first) == [half] and offered(second) == [half]
  if each(true, false) { paste_over(first, "Text of the notes", small_log) }
  expect offered(second) == [half]
  dismiss_first(second)
  expect offered(first) == [] and offered(second) == []
}

test "with no room to copy it, the offer lasts, and dismissing it keeps what was typed" {
  tab = open_damaged(half)
  tab.set_storage_full(true)
  paste_over(tab, "Text of the notes", "# lost")
  tab.reload()
  expect offered(tab) == [half]

  paste_over(tab, "Text of the notes", small_log)
  dismiss_first(tab)
  expect offered(tab) == [] and tab.value("Text of the notes") == small_log
}
