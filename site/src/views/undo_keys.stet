// Ctrl+Z and its redo, for a field that writes to a sheet. The field takes them away from the
// browser by passing its events here, and gets back any version that the sheet should return to. It
// listens itself, since a second listener around it would slow every key in a long notebook.
import widgets/shortcuts
import ../rules/field_history { FieldHistory, Step, Version }
import ../state { Sheet }

pub fn undo_by_key(edit history: FieldHistory, event: KeyEvent, sheet: Sheet) -> Version? {
  step: Step = match (try shortcuts.keys_of(event)) {
    "mod+z" => :undo
    "mod+shift+z" | "mod+y" => :redo
    else => return none
  }

  event.prevent_default()
  history.step(step, state.text_of(sheet))
}

// A menu can ask for a step too, and so can the keys while the focus is elsewhere.
pub fn undo_by_menu(edit history: FieldHistory, event: TextEvent, sheet: Sheet) -> Version? {
  step: Step = match event.input_type {
    "historyUndo" => :undo
    "historyRedo" => :redo
    else => return none
  }

  event.prevent_default()
  history.step(step, state.text_of(sheet))
}
