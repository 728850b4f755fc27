// The light curve, with the variables to choose among and a key to its marks.
import ../attention
import ../state
import ./drawing { Drawing }
import ./marks { observer_color }

pub view Sky() {
  <section class="sky dark" id="light-curve" aria-label="Light curve">
    if attention.curve is some(curve) {
      <header>
        <div class="stars" role="group" aria-label="Variable">
          for it in state.reduced.curves {
            <button
              class="plain"
              aria-pressed={it.star == curve.star}
              on.click={attention.choose_star(it.star)}
            >
              {it.star}
            </button>
          }
        </div>
        <ul class="key" aria-label="Key">
          for observer in curve.observers() {
            <li>
              <span class="swatch" style.color={observer_color(observer)}>"●"</span>{observer}
            </li>
          }
          <li><span class="swatch">"▽"</span>"fainter than"</li>
          if curve.points.any(it => it.was is not none) {
            <li><span class="swatch moved">"⊤"</span>"before revision"</li>
          }
          <li><span class="swatch doubted">"◯"</span>"to check"</li>
        </ul>
      </header>
      if curve.points.is_empty() and curve.set_aside.is_empty() {
        <p class="blank">
          "No notes of {curve.star} yet. Each one will appear here as you write it."
        </p>
      } else {
        <Drawing key={curve.star} curve={curve}/>
      }
    } else {
      <p class="blank">
        "Add a chart of comparison stars under Charts, and its light curve will appear here."
      </p>
    }
  </section>
}
