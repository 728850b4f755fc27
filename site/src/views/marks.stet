// The parts of the light curve's picture.
import ../attention
import ../rules/layers { layers_of }
import ../rules/plot { Frame, left, top }
import ../rules/reduction { Point }
import ../rules/submission { universal_text }
import ../state
import ../rules/charts { StarId }

const colors: List<Literal> = ["#ffd98a", "#8ecbff", "#8fe6b9", "#d3b0ff", "#f4f1ea", "#ffab70"]

// An observer has the same color on every curve, while there are colors to go round.
live observers = Set.of(state.reduced.curves.flat_map(it => it.observers())).keys().sorted()

pub fn observer_color(observer: Str) -> Literal {
  colors[(@observers.find_where(it => it == observer) else 0) % colors.size]
}

pub view Axes(frame: Frame) {
  <g class="axes">
    for tick in frame.magnitude_ticks() {
      <text class="magnitude-tick" x={left - 10.0} y={tick.at}>{tick.label}</text>
    }
    for tick in frame.calendar_ticks() {
      <line x1={tick.at} x2={tick.at} y1={top} y2={frame.bottom()}/>
      <text class="date-tick" x={tick.at} y={frame.bottom() + 16.0}>{tick.label}</text>
    }
    <text class="magnitude-tick" x={left - 10.0} y={top - 15.0}>"JD"</text>
    for tick in frame.julian_ticks() if tick.at > left + 24.0 {
      <text class="date-tick" x={tick.at} y={top - 15.0}>{tick.label}</text>
    }
  </g>
  for it in attention.comparison_stars if frame.shows(it.current()) {
    y = frame.y(it.current())
    <g class="level" class.revised={it.revised is not none}>
      <path d="M{left} {y} H{frame.right()}"/>
      <text x={frame.right() + 10.0} y={y}>{it.id.label}</text>
    </g>
  }
}

pub view Marks(frame: Frame, points: [Point]) {
  live spotlight: List<StarId> =
    attention.spotlight.map(id => state.reduced.charts.labels_of(id)) else []

  for layer in layers_of(points, frame, @spotlight) {
    <path
      class="mark {layer.look.shape.name}"
      class.dimmed={layer.look.is_dimmed}
      style.color={observer_color(layer.look.observer)}
      d={layer.path}
    />
  }
}

pub view Callout(frame: Frame, point: Point, is_chosen: Bool) {
  row = point.row
  (x, y) = (frame.x(row.moment), frame.y(row.reading.magnitude()))
  is_on_right = x > frame.width / 2.0

  if is_chosen {
    <path class="reticle" d="M {x} {y} m 0 -18 v 8 m 0 20 v 8 m -18 -18 h 8 m 20 0 h 8"/>
  } else {
    <circle class="halo" cx={x} cy={y} r="6.5"/>
    <text
      class="callout"
      class.on-right={is_on_right}
      x={if is_on_right { x - 12.0 } else { x + 12.0 }}
      y={y - 10.0}
    >
      "{row.reading.text()} · {universal_text(row.moment)} UT · {row.observer()}"
    </text>
  }
}
