// The light curve's picture, and the pointer and keys that choose and zoom in it.
import browser
import icons { Icon }
import ../attention
import ../rules/plot { Frame, Span, day_of, frame_for, span_of }
import ../rules/reduction { Curve, Point }
import ./marks { Axes, Callout, Marks }

const height = 320.0

// A press that moves less than this is a click.
const least_drag = 12.0

data Drag { from: F64, to: F64 }

fn Drag.width(self) -> F64 { (@to - @from).abs() }

pub view Drawing(curve: Curve) {
  var width = 800.0
  var zoomed: Span? = none
  var drag: Drag? = none
  var hovered: Point? = none

  live all = (curve.points + curve.set_aside).sorted_by(it => it.row.moment)
  live span = @zoomed else span_of(@all)
  live shown = @all.filter(it => @span.holds(it))
  live frame = frame_for(@shown, @span, @width, height)

  // A point that's chosen elsewhere on the page may be outside the zoomed part.
  task keep_choice_in_view {
    restart on attention.point

    @hovered = none
    if attention.point is some(point) and not @span.holds(point) {
      @zoomed = Span.around(day_of(point.row.moment), @span.days())
    }
  }

  fn measure(element: HTMLElement) {
    ResizeObserver(_ => @width = max(240.0, element.get_bounding_client_rect().width))
      .observe(element)
  }

  fn zoom_in() {
    middle = attention.point.map(it => day_of(it.row.moment)) else @span.middle()
    @zoomed = Span.around(middle, @span.days() / 3.0)
  }

  fn move_pointer(x: F64, y: F64) {
    if @drag is some(held) { @drag = Drag { ..held, to: x } }
    @hovered = if @drag is none { @frame.nearest(@shown, x, y) } else { none }
  }

  fn release(x: F64, y: F64) {
    held = @drag.take() else return
    if held.width() >= least_drag {
      (from, to) = (@frame.day_at(held.from), @frame.day_at(held.to))
      @zoomed = Span.around((from + to) / 2.0, (to - from).abs())
    } else if @frame.nearest(@shown, x, y) is some(point) {
      attention.reveal_note(point.row.id())
    } else {
      attention.clear_note()
    }
  }

  fn step(by: Int) {
    id = attention.point?.row.id()
    at = @all.find_where(it => it.row.id() == id) else (if by > 0 { -1 } else { @all.size })
    if @all.get(at + by) is some(next) { attention.reveal_note(next.row.id()) }
  }

  <div on.mount={measure(element)}>
    <svg
      class="drawing"
      viewBox="0 0 {@width} {height}"
      tabindex="0"
      role="img"
      aria-label="Light curve of {curve.star}. The left and right arrows step through its points."
      class.over-point={@hovered is not none}
      on.pointerdown={if event.button == 0 { @drag = Drag { from: event.x, to: event.x } }}
      on.pointermove={move_pointer(event.x, event.y)}
      on.pointerup={release(event.x, event.y)}
      on.pointercancel={@drag = none}
      on.pointerleave={@hovered = none}
      on.keydown.left.prevent={step(-1)}
      on.keydown.right.prevent={step(1)}
      on.keydown.escape={if @drag.take() is none { attention.clear_note() }}
    >
      <Axes frame={@frame}/>
      <Marks frame={@frame} points={@shown}/>
      if @drag is some(held) and held.width() >= least_drag { <Band frame={@frame} drag={held}/> }
      if attention.point is some(point) and @span.holds(point) {
        <Callout frame={@frame} point={point} is_chosen={true}/>
      }
      if @hovered is some(point) {
        <Callout frame={@frame} point={point} is_chosen={false}/>
      }
    </svg>
  </div>
  <footer>
    <small class="wide-only">"Choose a point to see its note. Drag sideways to zoom."</small>
    <button class="small ghost" on.click={zoom_in()}><Icon name={icons.zoom_in}/>"Zoom in"</button>
    <button class="small ghost" disabled={@zoomed is none} on.click={@zoomed = none}>
      "Show all"
    </button>
    <button class="small ghost" on.click={Window.scroll_to("submission-title")}>
      <Icon name={icons.arrow_down}/>"Table"
    </button>
  </footer>
}

view Band(frame: Frame, drag: Drag) {
  <rect
    class="band"
    x={min(drag.from, drag.to)}
    y={plot.top}
    width={drag.width()}
    height={frame.bottom() - plot.top}
  />
}
