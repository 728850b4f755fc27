// A notebook that's small enough to work out by hand, for the page's tests.
import csv
import json
import test_tabs { BrowserTab, css, open_blank_tab }
import ./rules/fixtures { opening }
import ./rules/notebook { Notebook }

pub const small_log = """
  observer ABC
  clock UT+1
  dates evening
  star R Leo
  2024-03-01 22:00 A 2 V 3 B
  22:10 A 1 V 3 C
  2024-03-03 01:00 A+5
  2024-03-05 22:00 B 1 V 1 C # haze
  2024-03-07 22:00 A 1 V 1 B
  2024-03-09 22:00 <A
  2024-03-11 22:00 A+6
  2024-03-11 23:00 Mira: =B
  """

pub const small_charts = "chart R Leo\nA 6.0\nB 7.0\nC 8.0\nchart Mira\nB 4.0"
pub const small_magnitudes = "6.45 6.50 7.50 6.50 <6.00 6.60 4.00"

pub const editions_log = opening + """
  edition 1972
  2024-03-09 21:00 A2V3B
  22:00 <B
  23:00 =A
  edition 2011
  2024-03-10 21:00 A2V3B
  """

pub fn open_with(notes: Str = small_log, charts: Str = small_charts) -> BrowserTab {
  tab = open_blank_tab()
  tab.store(:local, "notebook", json.encode(Notebook { notes, charts }))
  tab.visit("/")
  tab
}

pub fn table_rows(tab: BrowserTab) -> List<Text> { tab.texts(css(".submission tbody tr")) }

pub fn magnitudes(tab: BrowserTab) -> Text { tab.texts(css(".submission .magnitude")).join(" ") }

// Presses the button, and returns the cells of the tab's first download, with its row of titles.
pub fn downloaded_cells(tab: BrowserTab, button: Str) -> List<List<Text>> {
  tab.click(button)
  csv.rows(tab.downloads()[0].text(), ',')
}

// Where each of a path's marks begins, in the light curve's own pixels.
pub fn places(tab: BrowserTab, selector: Str) -> List<(F64, F64)> {
  if tab.count(css(selector)) == 0 { return [] }
  path = tab.attribute(css(selector), "d") else panic("that isn't a path")
  path.split('M').list()[1..].map(mark => {
    numbers = mark.words().list()[..2].map(it => it.to_float() else panic("that isn't a place"))
    (numbers[0], numbers[1])
  })
}

fn click_curve(tab: BrowserTab, x: F64, y: F64) {
  tab.point_at(css(".drawing"), x, y)
  tab.pointer_down()
  tab.pointer_up()
}

pub fn click_dot(tab: BrowserTab, index: Int) {
  (x, y) = places(tab, ".dot")[index]
  click_curve(tab, x + 3.0, y - 3.0)
}

pub fn click_limit(tab: BrowserTab, index: Int) {
  (x, y) = places(tab, ".limit")[index]
  click_curve(tab, x, y)
}

// The small log's curve runs from magnitude 5.5, at 28 pixels, to 8.0, at 292.
pub fn drawn_magnitudes(tab: BrowserTab, selector: Str) -> Text {
  places(tab, selector).map(place => (5.5 + (place.1 - 28.0) / 264.0 * 2.5).to_fixed(2)).join(" ")
}

pub fn paste_over(tab: BrowserTab, field: Str, text: Str) {
  tab.press_in(field, "ctrl+a")
  tab.paste(field, text)
}
