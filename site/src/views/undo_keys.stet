// A field that writes to a sheet takes undo and redo away from the browser, and uses a Typing.
import widgets/shortcuts
import ../rules/typing { Step }

pub fn step_for_key(event: KeyEvent) -> Step? {
  step: Step = match (try shortcuts.keys_of(event)) {
    "mod+z" => :undo
    "mod+shift+z" | "mod+y" => :redo
    else => return none
  }

  event.prevent_default()
  step
}

// A menu can ask for a step too, and so can the keys while the focus is elsewhere.
pub fn step_for_edit(event: TextEvent) -> Step? {
  step: Step = match event.input_type {
    "historyUndo" => :undo
    "historyRedo" => :redo
    else => return none
  }

  event.prevent_default()
  step
}
