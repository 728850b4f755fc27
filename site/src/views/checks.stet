// The points that deserve a second look, each of which leads back to its notes.
import ../attention
import ../rules/explanations { day_and_time }
import ../rules/shorthand { Bracket }
import ../state
import ./ruler { Ruler }

const example = Bracket { first: "A", before: 2, after: 3, second: "B" }

live doubted =
  state.reduced.curves.flat_map(curve => curve.points.filter(it => not it.doubts.is_empty()))

pub view Checks() {
  <div class="primer">
    <Ruler bracket={example} first={6.0} second={7.0}/>
    <small class="muted">
      <code>"A 2 V 3 B"</code> " puts the variable two fifths of the way from star A to star B."
    </small>
  </div>
  <h2>
    if @doubted.is_empty() {
      "Nothing looks out of place"
    } else {
      "{@doubted.size.with_noun("point", "points")} to check"
    }
  </h2>
  <ul class="checks">
    for point in @doubted key point.row.id() row_height 48 {
      row = point.row
      <li>
        <button class="plain" on.click={attention.reveal_note(row.id())}>
          <span>
            <strong>"{row.star()} {row.reading.text()}"</strong> " {point.doubts[0].text()}"
          </span>
          <small class="muted">
            "Line {row.line()} · {row.observer()} · {day_and_time(row.moment)} UT"
          </small>
        </button>
      </li>
    }
  </ul>
}
