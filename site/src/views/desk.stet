// The notes and the charts, as text to paste into and mend.
import icons { Icon }
import widgets/tabs
import ../attention
import ../rules/mistakes { Problem, grouped }
import ../state { Sheet }
import ./editor { Editor, edit_line }

fn problems_in(sheet: Sheet) -> List<Problem> {
  if sheet == :notes { state.reduced.problems } else { state.reduced.charts.problems }
}

pub view Desk() {
  // The style sheet draws a band under this line. With -1, the band is out of sight.
  live chosen_line = if attention.open_sheet == :notes and attention.point is not none {
    attention.line else -1
  } else {
    -1
  }

  <section class="desk" aria-label="Notebook">
    <tabs.Tabs
      id="sheets"
      aria-label="Notebook"
      items={Sheet.all}
      selected={attention.open_sheet}
      on.select={attention.open(value)}
    >
      view label(sheet) {
        count = problems_in(sheet).size
        "{sheet.label}"
        if count > 0 { " " <span class="badge danger">"{count} to mend"</span> }
      }
    </tabs.Tabs>
    <tabs.Panel id="sheets" class="sheet" style.--chosen-line={@chosen_line}>
      <Editor
        key={attention.open_sheet.name}
        sheet={attention.open_sheet}
        problems={problems_in(attention.open_sheet)}
      />
      <Problems sheet={attention.open_sheet}/>
    </tabs.Panel>
  </section>
}

// A long paste can have a problem on every line, and mending the first often mends the rest.
const most_problems_shown = 50

view Problems(sheet: Sheet) {
  live groups = grouped(problems_in(sheet))

  if not @groups.is_empty() {
    <ul class="problems" aria-label="Lines that are left out">
      for group in @groups[..min(@groups.size, most_problems_shown)] key group.message {
        <li>
          <button class="plain" on.click={edit_line(sheet, group.first_line)}>
            <Icon name={icons.circle_alert}/>
            <span>
              <strong>
                "Line {group.first_line}"
                if group.count > 1 { " and {group.count - 1} more" }
              </strong>
              " {group.message}"
            </span>
          </button>
        </li>
      }
    </ul>
  }
}
