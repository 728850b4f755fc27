// A notebook that's small enough to work out by hand, for the page's tests.
import json
import test_tabs { BrowserTab, css, open_blank_tab }
import ./rules/notebook { Notebook }

pub const small_log = """
  observer ABC
  clock UT+1
  dates evening
  star R Leo
  2024-03-01 22:00 A 2 V 3 B
  22:10 A 1 V 3 C
  2024-03-03 01:00 A+5
  2024-03-05 22:00 B 1 V 1 C # haze
  2024-03-07 22:00 A 1 V 1 B
  2024-03-09 22:00 <A
  2024-03-11 22:00 A+6
  2024-03-11 23:00 Mira: =B
  """

pub const small_charts = "chart R Leo\nA 6.0\nB 7.0\nC 8.0\nchart Mira\nB 4.0"

pub fn open_with(notes: Str = small_log, charts: Str = small_charts) -> BrowserTab {
  tab = open_blank_tab()
  tab.store(:local, "notebook", json.encode(Notebook { notes, charts }))
  tab.visit("/")
  tab
}

pub fn table_rows(tab: BrowserTab) -> List<Text> { tab.texts(css(".submission tbody tr")) }

pub fn magnitudes(tab: BrowserTab) -> Text { tab.texts(css(".submission .magnitude")).join(" ") }
