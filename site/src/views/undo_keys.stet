// Takes Ctrl+Z and its redo away from the browser, for the field inside, which writes to a sheet.
// The field records its edits in `history`, and hears of each step once the sheet has that text.
import widgets/shortcuts
import ../rules/field_history { FieldHistory, Step, Version }
import ../state { Sheet }

pub view UndoKeys(sheet: Sheet, edit history: FieldHistory, children: view(), on.step: Version) {
  fn take_step(step: Step) {
    version = @history.step(step, state.text_of(sheet)) else return
    state.type_text(sheet, version.text)
    on.step(version)
  }

  <div
    style.display="contents"
    on.keydown={if step_for_key(event) is some(step) { take_step(step) }}
    on.beforeinput={if step_for_edit(event) is some(step) { take_step(step) }}
  >
    children()
  </div>
}

fn step_for_key(event: KeyEvent) -> Step? {
  step: Step = match (try shortcuts.keys_of(event)) {
    "mod+z" => :undo
    "mod+shift+z" | "mod+y" => :redo
    else => return none
  }

  event.prevent_default()
  step
}

// A menu can ask for a step too, and so can the keys while the focus is elsewhere.
fn step_for_edit(event: TextEvent) -> Step? {
  step: Step = match event.input_type {
    "historyUndo" => :undo
    "historyRedo" => :redo
    else => return none
  }

  event.prevent_default()
  step
}
