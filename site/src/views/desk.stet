// The notes and the charts, as text to paste into and mend.
import browser
import icons { Icon }
import extra/code_view { CodeField, Mark }
import widgets/tabs
import ../attention
import ../rules/mistakes { Problem, grouped }
import ../state { Sheet }

const notes_example = """
  # Paste or type notes, like these.
  observer ABC
  clock Europe/London
  dates evening
  star R Leo

  2024-03-09
  21:40 A 2 V 3 B
  00:30 <B
  """

const charts_example = """
  # Paste or type charts, like this.
  chart R Leo
  A 5.6
  B 6.4
  """

fn problems_in(sheet: Sheet) -> List<Problem> {
  if sheet == :notes { state.reduced.problems } else { state.reduced.charts.problems }
}

pub view Desk() {
  live chosen_line = if attention.open_sheet == :notes and attention.point is not none {
    attention.line else -1
  } else {
    -1
  }

  <section class="desk" aria-label="Notebook">
    <tabs.Tabs
      id="sheets"
      aria-label="Notebook"
      items={Sheet.all}
      selected={attention.open_sheet}
      on.select={attention.open(value)}
    >
      view label(sheet) {
        count = problems_in(sheet).size
        "{sheet.label}"
        if count > 0 { " " <span class="badge danger">"{count} to mend"</span> }
      }
    </tabs.Tabs>
    <tabs.Panel id="sheets" class="sheet" style.--chosen-line={@chosen_line}>
      <Editor key={attention.open_sheet.name} sheet={attention.open_sheet}/>
      <Problems sheet={attention.open_sheet}/>
    </tabs.Panel>
  </section>
}

view Editor(sheet: Sheet) {
  live saved = state.text_of(sheet)
  var draft = @saved

  // A button or another tab can change the text too.
  task follow_saved {
    restart on @saved

    @draft = @saved
  }

  task show_chosen_line {
    restart on attention.reveals

    await next_draw()
    if sheet == :notes and attention.line is some(line) { scroll_to_line(line) }
  }

  fn notice_caret() {
    if sheet == :notes { follow_caret() }
  }

  <CodeField
    id="editor"
    aria-label="Text of the {sheet.name}"
    placeholder={if sheet == :notes { notes_example } else { charts_example }}
    value={edit @draft}
    marks={whole_lines(@saved, problems_in(sheet).map(it => it.line))}
    on.input={
      state.type_text(sheet, @draft)
      notice_caret()
    }
    on.pointerup={notice_caret()}
    on.blur={state.catch_up()}
    on.keyup={notice_caret()}
  />
}

fn whole_lines(text: Str, numbers: [Int]) -> List<Mark> {
  all = text.split('\n').list()
  numbers.filter_map(line => Mark {
    line: try Size.of(line),
    start: 0,
    end: (try all.get(line - 1)).size,
  })
}

// Scrolls the editor, unless the line is in sight already. It leaves the focus where it is, so that
// the arrow keys can go on stepping along the curve.
fn scroll_to_line(line: Int) {
  box = document.query_selector(".code-field") else return
  row = box.query_selector(".code-line") else return
  line_height = row.get_bounding_client_rect().height
  (y, room) = (F64(line) * line_height, box.get_bounding_client_rect().height)
  if not (2.0 * line_height < y - box.scroll_top < room - 2.0 * line_height) {
    box.scroll_top = y - room / 2.0
  }
}

fn follow_caret() {
  field = document.get_element_by_id("editor")?.as<HTMLTextAreaElement>() else return
  attention.follow_line(
    String.slice(field.value, 0, field.selection_start).bytes.count(it => it == '\n') + 1
  )
}

pub fn edit_line(sheet: Sheet, line: Int) {
  if sheet == :notes { attention.reveal_line(line) } else { attention.open(sheet) }
  all = state.text_of(sheet).split('\n').list()
  Window.focus("editor")
  Window.place_caret("editor", all[..line].join("\n"))
}

// A long paste can have a problem on every line, and mending the first often mends the rest.
const most_problems_shown = 50

view Problems(sheet: Sheet) {
  live groups = grouped(problems_in(sheet))

  if not @groups.is_empty() {
    <ul class="problems" aria-label="Lines that are left out">
      for group in @groups[..min(@groups.size, most_problems_shown)] key group.message {
        <li>
          <button class="plain" on.click={edit_line(sheet, group.first_line)}>
            <Icon name={icons.circle_alert}/>
            <span>
              <strong>
                "Line {group.first_line}"
                if group.count > 1 { " and {group.count - 1} more" }
              </strong>
              " {group.message}"
            </span>
          </button>
        </li>
      }
    </ul>
  }
}
