// The notes and the charts, as text to paste into and mend.
import icons { Icon }
import extra/code_view { CodeField, Mark }
import widgets/tabs
import ../attention
import ../rules/mistakes { Problem, grouped }
import ../state { Sheet }

fn problems_in(sheet: Sheet) -> List<Problem> {
  if sheet == :notes { state.reduced.problems } else { state.reduced.charts.problems }
}

pub view Desk() {
  <section class="desk" aria-label="Notebook">
    <tabs.Tabs
      id="sheets"
      aria-label="Notebook"
      items={Sheet.all}
      selected={attention.open_sheet}
      on.select={attention.open(value)}
    >
      view label(sheet) {
        count = problems_in(sheet).size
        "{sheet.label}"
        if count > 0 { " " <span class="badge danger">"{count} to mend"</span> }
      }
    </tabs.Tabs>
    <tabs.Panel id="sheets" class="sheet">
      <Editor key={attention.open_sheet.name} sheet={attention.open_sheet}/>
      <Problems sheet={attention.open_sheet}/>
    </tabs.Panel>
  </section>
}

view Editor(sheet: Sheet) {
  live saved = state.text_of(sheet)
  var draft = @saved

  // A button or another tab can change the text too.
  task follow_saved {
    restart on @saved

    @draft = @saved
  }

  <CodeField
    id="editor"
    aria-label="Text of the {sheet.name}"
    value={edit @draft}
    marks={whole_lines(@saved, problems_in(sheet).map(it => it.line))}
    on.input={state.type_into(sheet, @draft)}
  />
}

fn whole_lines(text: Str, numbers: [Int]) -> List<Mark> {
  all = text.split('\n').list()
  numbers.filter_map(line => Mark {
    line: try Size.of(line),
    start: 0,
    end: (try all.get(line - 1)).size,
  })
}

fn edit_line(sheet: Sheet, line: Int) {
  all = state.text_of(sheet).split('\n').list()
  Window.focus("editor")
  Window.place_caret("editor", all[..line].join("\n"))
}

// A long paste can have a problem on every line, and mending the first often mends the rest.
const most_problems_shown = 50

view Problems(sheet: Sheet) {
  live groups = grouped(problems_in(sheet))

  if not @groups.is_empty() {
    <ul class="problems" aria-label="Lines that are left out">
      for group in @groups[..min(@groups.size, most_problems_shown)] key group.message {
        <li>
          <button class="plain" on.click={edit_line(sheet, group.first_line)}>
            <Icon name={icons.circle_alert}/>
            <span>
              <strong>
                "Line {group.first_line}"
                if group.count > 1 { " and {group.count - 1} more" }
              </strong>
              " {group.message}"
            </span>
          </button>
        </li>
      }
    </ul>
  }
}
