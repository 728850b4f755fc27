// The comparison stars of the edition that's showing, each with a field to revise it in.
import icons { Icon }
import ../attention
import ../rules/charts { ChartStar }
import ../rules/field_history { FieldHistory, Version }
import ../rules/magnitudes { Charted }
import ../rules/reduction { Curve }
import ../state
import ./undo_keys { undo_by_key, undo_by_menu }

pub view Sequence(curve: Curve) {
  live stars = state.reduced.charts.stars.filter(it => it.id.chart == curve.star)
  live changed = curve.points.count(it => it.was is not none)

  <header>
    <h2>"Comparison stars"</h2>
    if not attention.editions.is_empty() {
      <select
        aria-label="Edition of the chart"
        value={attention.edition}
        on.change={attention.choose_edition(value)}
      >
        for name in attention.editions { <option value={name}>"Edition {name}"</option> }
      </select>
    }
  </header>
  <p class="outcome" role="status">
    if @stars.all(it => it.revised is none) {
      "Revise one to redo its rows."
    } else {
      "Revised: {@changed} of {curve.points.size.with_noun("row", "rows")} changed."
    }
  </p>
  <ul class="sequence">
    for star in attention.comparison_stars key star.id {
      labels = state.reduced.charts.labels_of(star.source())
      <StarField star={star} rows={curve.points.count(it => it.row.uses_any(labels))}/>
    }
  </ul>
}

view StarField(star: ChartStar, rows: Size) {
  label = star.id.label
  var magnitude: Charted = star.current()
  var history = FieldHistory()

  // The field is made afresh after each, or it would keep text that isn't a magnitude.
  var steps_taken = 0

  task follow_chart {
    restart on star.current()

    @magnitude = star.current()
  }

  fn revise() {
    before = state.text_of(:charts)
    state.revise(star.id, @magnitude)
    @history.record(before, state.text_of(:charts))
  }

  fn return_to(found: Version?) {
    state.type_text(:charts, found?.text else return)
    @steps_taken += 1
  }

  <li
    class.revised={star.revised is not none}
    on.pointerenter={attention.shine_on(star.source())}
    on.pointerleave={attention.shine_on(none)}
    on.focusin={attention.shine_on(star.source())}
    on.focusout={attention.shine_on(none)}
  >
    <strong>{label}</strong>
    <input
      key={@steps_taken}
      autofocus={@steps_taken > 0}
      inputmode="decimal"
      aria-label="Magnitude of {label}"
      value={edit @magnitude}
      on.input={revise()}
      on.beforeinput={return_to(undo_by_menu(edit @history, event, :charts))}
      on.keydown={return_to(undo_by_key(edit @history, event, :charts))}
      on.blur={@history.end_step()}
    />
    <small class="muted">{rows.with_noun("row", "rows")}</small>
    if star.revised is not none {
      <button
        class="ghost small"
        aria-label="Put {label} back to {star.charted}"
        on.click={state.take_back_revision(star.id)}
      >
        <Icon name={icons.rotate_ccw}/>"{star.charted}"
      </button>
    }
    if star.link is some(link) { <span class="same-as">{link.text()}</span> }
  </li>
}
