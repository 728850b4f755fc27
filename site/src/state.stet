// The notebook, which is saved in the browser, and what it reduces to.
import storage
import ./rules/charts { StarId, with_revision, with_revisions_settled }
import ./rules/magnitudes { Charted }
import ./rules/notes { with_note_set_aside }
import ./rules/reduction { reduce }
import ./sample/sample { sample }

live store = storage.slot("notebook", sample)

pub live current = @store.value
pub live reduced = reduce(@current)
pub live catalog = @reduced.charts.as_revised()

pub table Sheet | label: Str {
  notes         | "Notes"
  charts        | "Charts"
}

pub fn text_of(sheet: Sheet) -> Text {
  if sheet == :notes { @current.notes } else { @current.charts }
}

pub fn type_into(sheet: Sheet, text: Str) {
  @store.change(it => if sheet == :notes { it.notes = text } else { it.charts = text })
}

pub fn set_aside(line: Int, is_set_aside: Bool) {
  @store.change(it => it.notes = with_note_set_aside(it.notes, line, is_set_aside))
}

pub fn revise(id: StarId, magnitude: Charted?) {
  @store.change(it => it.charts = with_revision(it.charts, id, magnitude))
}

pub fn settle_revisions() {
  @store.change(it => it.charts = with_revisions_settled(it.charts))
}
