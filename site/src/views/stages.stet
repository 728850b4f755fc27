// What went into each stage and came out of it, with the two settings that a coordinator may
// change.
import ../rules/notebook { Notebook, Tolerance, WindowMinutes }
import ../state

live estimates = state.reduced.total(it => it.row.sitting.notes.size)
live lines_used = state.reduced.total(it => it.row.sitting.notes.count(note => note.place == 0))
live limits = state.reduced.count(it => it.row.is_limit())
live rows = state.reduced.count(_ => true)
live doubted = state.reduced.count(it => not it.doubts.is_empty())

pub view Stages() {
  var window: WindowMinutes = state.current.window_minutes
  var tolerance: Tolerance = state.current.tolerance

  task follow_notebook {
    restart on state.current.window_minutes, state.current.tolerance

    @window = state.current.window_minutes
    @tolerance = state.current.tolerance
  }

  <ol class="stages" aria-label="Stages">
    <li>
      <p>"Dated " <strong>{state.reduced.dated.with_noun("note", "notes")}</strong></p>
      <small>"{state.reduced.dated - @lines_used} set aside or uncharted"</small>
    </li>
    <li>
      <p>
        "Found " <strong>{(@estimates - @limits).with_noun("magnitude", "magnitudes")}</strong>
      </p>
      <small>"and {@limits.with_noun("limit", "limits")}"</small>
    </li>
    <li>
      <p>"Combined to " <strong>{@rows.with_noun("row", "rows")}</strong></p>
      <small>
        "within "
        <input
          inputmode="numeric"
          aria-label="Minutes within which estimates are combined"
          value={edit @window}
          on.input={state.type_in("window", Notebook { ..state.current, window_minutes: @window })}
        />
        " minutes"
      </small>
    </li>
    <li>
      <p>"Flagged " <strong>"{@doubted} to check"</strong></p>
      <small>
        "off by over "
        <input
          inputmode="decimal"
          aria-label="Magnitudes by which a point may stray"
          value={edit @tolerance}
          on.input={state.type_in("tolerance", Notebook { ..state.current, tolerance: @tolerance })}
        />
        " mag"
      </small>
    </li>
  </ol>
}
