// The submission table.
import browser
import icons { Icon }
import extra/data_table { DataTable, column }
import ../attention
import ../rules/submission { Entry, changed_among, csv_text, entries_of }
import ../state

live entries = entries_of(state.reduced)
live unread = state.reduced.problems.size + state.reduced.charts.problems.size

pub view SubmissionTable() {
  live columns = [
    column("star", "Star", filter: true),
    column("julian_date", "Julian date"),
    column("universal_time", "Universal Time"),
    column("sorts_as", "Magnitude", also_shows: ["magnitude"]),
    column("was", "Was", sortable: false),
    column("kind", "Kind", filter: true),
    column("observer", "Observer", filter: true),
    column("comparisons", "Notes", sortable: false),
    column("editions", "Edition", filter: true),
    column("remarks", "Remarks", sortable: false, hidden: true, cell_class: "wrap"),
  ]
  live table = data_table.table(@entries, entry => "{entry.line} {entry.place}", @columns)

  <section class="submission" aria-labelledby="submission-title">
    <header class="row">
      <h2 id="submission-title">"Submission table"</h2>
      <button
        class="primary end"
        disabled={@entries.is_empty()}
        on.click={download(@entries, "submission.csv")}
      >
        <Icon name={icons.download}/>"Download {@entries.size.with_noun("row", "rows")}"
      </button>
    </header>
    if @unread > 0 {
      <p class="alert warning">
        "{@unread.with_noun("line", "lines")} of the notes and charts couldn't be used, so the table may be incomplete."
      </p>
    }
    if state.reduced.charts.stars.any(it => it.revised is not none) { <Revision/> }
    <DataTable
      table={@table}
      label="Submission"
      empty="Each note that can be reduced will be listed here."
    >
      view cell(entry, field) {
        match field {
          "julian_date" => <button
            class="link row-link"
            aria-current={attention.point?.row.id() == entry.id()}
            on.click={show(entry)}
          >
            "{entry.julian_date}"
          </button>
          "sorts_as" => <Magnitude entry={entry}/>
          "comparisons" => <div>
            for at, it in entry.comparisons.split_text(" / ").list() key at { <div>{it}</div> }
          </div>
          else => "{@table.cell_text(entry, field)}"
        }
      }
    </DataTable>
  </section>
}

view Magnitude(entry: Entry) {
  <strong class="magnitude">
    if entry.is_doubted {
      <span class="flag" role="img" aria-label="To check" data-tip="To check">
        <Icon name={icons.circle_alert}/>
      </span>
    }
    "{entry.magnitude}"
  </strong>
}

view Revision() {
  live changed = changed_among(@entries)
  live revised = state.reduced.charts.count_revised()

  <div class="revision row">
    <span>
      "Revising {@revised.with_noun("comparison star", "comparison stars")} changed {@changed.size} of the {@entries.size.with_noun("row", "rows")}."
    </span>
    <button
      class="small end"
      disabled={@changed.is_empty()}
      on.click={download(@changed, "revised.csv")}
    >
      "Download only those"
    </button>
    <button
      class="small"
      data-tip="Makes the revised magnitudes the charts' own, and stops comparing with the old ones"
      on.click={state.settle_revisions()}
    >
      "Accept revisions"
    </button>
  </div>
}

fn show(entry: Entry) {
  attention.reveal_note(entry.id())
  Window.scroll_into_view("light-curve")
}

fn download(listed: [Entry], name: Str) { Files.download(File([csv_text(listed)], name)) }
