// The text of the notes or the charts. Its caret and the light curve follow each other.
import browser
import extra/code_view { CodeField, Mark }
import ../attention
import ../rules/lines { field_text_through }
import ../rules/mistakes { Problem }
import ../state { Sheet }

const notes_example = """
  # Paste or type notes, like these.
  observer ABC
  clock Europe/London
  dates evening
  star R Leo

  2024-03-09
  21:40 A 2 V 3 B
  00:30 <B
  """

const charts_example = """
  # Paste or type charts, like this.
  chart R Leo
  A 5.6
  B 6.4
  """

pub view Editor(sheet: Sheet, problems: [Problem]) {
  live saved = state.text_of(sheet)
  var draft = @saved

  // A button or another tab can change the text too.
  task follow_saved {
    restart on @saved

    @draft = @saved
  }

  task show_chosen_line {
    restart on attention.reveals

    await next_draw()
    if sheet == :notes and attention.line is some(line) { scroll_to_line(line) }
  }

  fn notice_caret() {
    if sheet == :notes { follow_caret() }
  }

  <CodeField
    id="editor"
    aria-label="Text of the {sheet.name}"
    placeholder={if sheet == :notes { notes_example } else { charts_example }}
    value={edit @draft}
    marks={whole_lines(@saved, problems.map(it => it.line))}
    on.input={
      state.type_text(sheet, @draft)
      notice_caret()
    }
    on.pointerup={notice_caret()}
    on.blur={state.catch_up()}
    on.keyup={notice_caret()}
  />
}

fn whole_lines(text: Str, numbers: [Int]) -> List<Mark> {
  all = text.split('\n').list()
  numbers.filter_map(line => Mark {
    line: try Size.of(line),
    start: 0,
    end: (try all.get(line - 1)).size,
  })
}

// Scrolls the editor, unless the line is in sight already. It leaves the focus where it is, so that
// the arrow keys can go on stepping along the curve.
fn scroll_to_line(line: Int) {
  box = document.query_selector(".code-field") else return
  row = box.query_selector(".code-line") else return
  line_height = row.get_bounding_client_rect().height
  (y, room) = (F64(line) * line_height, box.get_bounding_client_rect().height)
  if not (2.0 * line_height < y - box.scroll_top < room - 2.0 * line_height) {
    box.scroll_top = y - room / 2.0
  }
}

fn follow_caret() {
  field = document.get_element_by_id("editor")?.as<HTMLTextAreaElement>() else return
  attention.follow_line(
    String.slice(field.value, 0, field.selection_start).bytes.count(it => it == '\n') + 1
  )
}

pub fn edit_line(sheet: Sheet, line: Int) {
  if sheet == :notes { attention.reveal_line(line) } else { scroll_to_line(line) }
  Window.focus("editor")
  Window.place_caret("editor", field_text_through(state.text_of(sheet), line))
}
