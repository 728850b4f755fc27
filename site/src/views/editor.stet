// The text of the notes or the charts. Its caret and the light curve follow each other.
import browser
import extra/code_view { CodeField, Mark }
import ../attention
import ../rules/field_history { FieldHistory, Version }
import ../rules/lines { field_text, field_text_through }
import ../rules/mistakes { Problem }
import ../state { Sheet }
import ./undo_keys { undo_by_key, undo_by_menu }

const notes_example = """
  # Paste or type notes, like these.
  observer ABC
  clock Europe/London
  dates evening
  star R Leo

  2024-03-09
  21:40 A 2 V 3 B
  00:30 <B
  """

const charts_example = """
  # Paste or type charts, like this.
  chart R Leo
  A 5.6
  B 6.4
  """

pub view Editor(sheet: Sheet, problems: [Problem]) {
  live saved = state.text_of(sheet)
  var draft = @saved
  var history = FieldHistory()

  // A button or another tab can change the text too.
  task follow_saved {
    restart on @saved

    @draft = @saved
  }

  task show_chosen_line {
    restart on attention.reveals

    await next_draw()
    if sheet == :notes and attention.line is some(line) { scroll_to_line(line) }
  }

  fn notice_caret() {
    if sheet == :notes { follow_caret() }
  }

  // A word is undone as one step, and so is a paste or a new line.
  fn save_edit(event: TextEvent) {
    caret = event.selection?.1 else @draft.size
    @history.record(@saved, @draft, tail: @draft.size - caret, is_whole_step: not is_one_key(event))
    state.type_text(sheet, @draft)
    notice_caret()
  }

  fn return_to(found: Version?) {
    version = found else return
    state.type_text(sheet, version.text)
    show_caret(field_text(version.text), version.tail)
  }

  <CodeField
    id="editor"
    aria-label="Text of the {sheet.name}"
    placeholder={if sheet == :notes { notes_example } else { charts_example }}
    value={edit @draft}
    marks={whole_lines(@saved, problems.map(it => it.line))}
    on.input={save_edit(event)}
    on.beforeinput={return_to(undo_by_menu(edit @history, event, sheet))}
    on.keydown={
      return_to(undo_by_key(edit @history, event, sheet))
      if not continues_word(event) { @history.end_step() }
    }
    on.pointerdown={@history.end_step()}
    on.pointerup={notice_caret()}
    on.blur={state.catch_up()}
    on.keyup={notice_caret()}
  />
}

fn continues_word(event: KeyEvent) -> Bool {
  if event.ctrl or event.meta or event.key == " " { return false }
  event.key.char_count() == 1 or event.key is "Backspace" | "Delete" | "Shift"
}

fn is_one_key(event: TextEvent) -> Bool {
  event.is_composing
    or event.input_type.starts_with("deleteContent")
    or (event.input_type == "insertText" and event.text.char_count() == 1 and event.text != "\n")
}

fn whole_lines(text: Str, numbers: [Int]) -> List<Mark> {
  all = text.split('\n').list()
  numbers.filter_map(line => Mark {
    line: try Size.of(line),
    start: 0,
    end: (try all.get(line - 1)).size,
  })
}

// Scrolls the editor, unless the line is in sight already. It leaves the focus where it is, so that
// the arrow keys can go on stepping along the curve.
fn scroll_to_line(line: Int) {
  box = document.query_selector(".code-field") else return
  row = box.query_selector(".code-line") else return
  line_height = row.get_bounding_client_rect().height
  (y, room) = (F64(line) * line_height, box.get_bounding_client_rect().height)
  if not (2.0 * line_height < y - box.scroll_top < room - 2.0 * line_height) {
    box.scroll_top = y - room / 2.0
  }
}

action show_caret(text: Text, tail: Int) {
  restart if running

  before = text.first_bytes((text.size - tail).clamp(0, text.size))
  Window.focus("editor")
  Window.place_caret("editor", before)
  await next_draw()
  scroll_to_line(before.bytes.count(it => it == '\n') + 1)
}

fn follow_caret() {
  field = document.get_element_by_id("editor")?.as<HTMLTextAreaElement>() else return
  attention.follow_line(
    String.slice(field.value, 0, field.selection_start).bytes.count(it => it == '\n') + 1
  )
}

pub fn edit_line(sheet: Sheet, line: Int) {
  if sheet == :notes { attention.reveal_line(line) } else { scroll_to_line(line) }
  Window.focus("editor")
  Window.place_caret("editor", field_text_through(state.text_of(sheet), line))
}
