// Undo, and the commands that replace the whole notebook or save it to a file.
import browser
import icons { Icon }
import json
import uploads
import widgets/dialog
import widgets/menus
import widgets/toasts
import ../attention
import ../rules/notebook { Notebook }
import ../sample/sample { sample }
import ../state

pub var is_guide_open = false

pub fn close_guide() { @is_guide_open = false }

const blank = Notebook { notes: "", charts: "" }

fn start_over_with(next: Notebook) {
  has_work = state.current != sample and state.current != blank and state.current != next
  detail = "It's only in this browser, unless you've saved it to a file."
  if has_work
      and not await dialog.confirm(
        "Replace your notebook?",
        detail: detail,
        accept: "Replace",
        is_destructive: true,
      ) {
    return
  }

  state.replace_with(next)
  attention.start_over()
}

action start(next: Notebook) {
  skip if running

  await start_over_with(next)
}

action open_file(file: File) {
  skip if running

  if json.try_decode<Notebook>(await Files.read_text(file) else "") is some(opened) {
    await start_over_with(opened)
  } else {
    toasts.show(
      "That isn't a notebook that this page saved. Paste plain notes under Notes.",
      kind: :error,
    )
  }
}

pub view Toolbar() {
  <div class="toolbar">
    <button
      class="icon ghost"
      aria-label="Undo"
      data-tip="Undo"
      disabled={not state.can_undo}
      on.click={state.undo_step()}
    >
      <Icon name={icons.undo_2}/>
    </button>
    <button
      class="icon ghost"
      aria-label="Redo"
      data-tip="Redo"
      disabled={not state.can_redo}
      on.click={state.redo_step()}
    >
      <Icon name={icons.redo_2}/>
    </button>
    <menus.Menu class="ghost">
      view label() { "New" }
      <menus.MenuItem on.click={start(blank)}>"Empty notebook"</menus.MenuItem>
      <menus.MenuItem on.click={start(sample)}>"Sample notebook"</menus.MenuItem>
    </menus.Menu>
    <uploads.FileButton
      class="ghost"
      accept=".json"
      multiple={false}
      on.files={for file in value { open_file(file) }}
    >
      "Open"
    </uploads.FileButton>
    <button
      class="ghost"
      on.click={Files.download(File([json.encode(state.current)], "star-notebook.json"))}
    >
      "Save"
    </button>
    <button class="ghost" on.click={@is_guide_open = true}>"Guide"</button>
  </div>
}
