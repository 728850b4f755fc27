// The notebook, which is saved in the browser, and what it reduces to.
//
// There are two records for undoing. The toolbar's Undo has the history here, of whole notebooks,
// in which a step is a button's change or a burst of typing. Ctrl+Z has a FieldHistory in each
// field, of one sheet's texts, in which a step is a word or a revision. Neither reads the other. To
// this history a press of Ctrl+Z is just more typing, and to a field's, the toolbar's Undo is a
// change from outside, which it won't go back past.
import storage
import extra/undo
import ./rules/charts { StarId, with_revision, with_revisions_settled }
import ./rules/lines { bytes_removed }
import ./rules/magnitudes { Charted }
import ./rules/notebook { Notebook }
import ./rules/notes { with_note_set_aside }
import ./rules/reduction { reduce }
import ./sample/sample { sample }

// Keys in one field, with no longer a pause than this, are one step for the toolbar's Undo.
const burst_pause = 2s

data Burst { field: Text, last_key_at: Moment }

// Past this many bytes of notes, about a thousand lines, reducing at each key would slow the
// typing.
const long_notes = 30_000

pub const notebook_key = "notebook"

live store = storage.slot(notebook_key, sample, on.outside_change: forget_history())
var history = undo.History<Notebook>.new(max_steps: 100)
var burst: Burst? = none

// The notebook whose results stay on the page while someone types in a long one.
var held: Notebook? = none

pub live current = @store.value
live shown = @held else @current
pub live reduced = reduce(@shown)
pub live catalog = @reduced.revised
pub live is_unreadable = @store.is_unreadable
pub live can_undo = @history.can_undo()
pub live can_redo = @history.can_redo()

pub table Sheet | label: Str {
  notes         | "Notes"
  charts        | "Charts"
}

pub fn text_of(sheet: Sheet) -> Text {
  if sheet == :notes { @current.notes } else { @current.charts }
}

// Every change comes through here, as one step for Undo.
pub fn replace_with(next: Notebook) {
  if next == @current { return }
  @history.record(@current)
  @burst = none
  @store.set(next)
}

// A change that's made a key at a time, in the field of this name.
pub fn type_in(field: Str, next: Notebook) {
  if next == @current { return }
  now = Clock.now()
  if @burst is some(it) and it.field == field and now - it.last_key_at < burst_pause {
    @store.set(next)
  } else {
    replace_with(next)
  }

  @burst = Burst { field, last_key_at: now }
}

action hold_results() {
  restart if running

  if @held is none { @held = @current }
  await sleep(400ms)
  catch_up()
}

// The results refer to notes by line, so they have to be up to date before anyone acts on them.
pub fn catch_up() { @held = none }

pub fn type_text(sheet: Sheet, text: Str) {
  if @current.notes.size > long_notes { hold_results() }

  // Typing over a selection begins a new step, so that Undo can bring back what was just written.
  if bytes_removed(text_of(sheet), text) > 1 { @burst = none }
  match sheet {
    :notes => type_in(sheet.name, Notebook { ..@current, notes: text })
    :charts => type_in(sheet.name, Notebook { ..@current, charts: text })
  }
}

pub fn set_aside(line: Int, is_set_aside: Bool) {
  replace_with(Notebook {
    ..@current,
    notes: with_note_set_aside(@current.notes, line, is_set_aside),
  })
}

pub fn revise(id: StarId, magnitude: Charted) {
  revised = with_revision(@current.charts, id, magnitude)
  type_in("{id.chart} {id.edition} {id.label}", Notebook { ..@current, charts: revised })
}

pub fn take_back_revision(id: StarId) {
  replace_with(Notebook { ..@current, charts: with_revision(@current.charts, id, none) })
}

pub fn settle_revisions() {
  replace_with(Notebook { ..@current, charts: with_revisions_settled(@current.charts) })
}

pub fn undo_step() {
  var earlier = copy @current
  if @history.undo(edit earlier) { @store.set(earlier) }
  @burst = none
}

pub fn redo_step() {
  var later = copy @current
  if @history.redo(edit later) { @store.set(later) }
  @burst = none
}

// The slot won't save over a text that it can't read unless there's room to copy that.
pub fn save_over_unreadable() {
  showing = copy @current
  _ = Storage.set(:local, notebook_key, none)
  @store.set(showing)
}

// Undo would otherwise erase what another tab has done.
fn forget_history() {
  @history.clear()
  @burst = none
}
