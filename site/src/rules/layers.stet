// The curve's marks as SVG paths. Marks that look alike share one, since a browser is slow to draw
// years of notes as an element each.
import ./charts { StarId }
import ./plot { Frame }
import ./reduction { Point }

// Each outline begins at its point. A dot is a line of no length, with round ends.
pub table Shape | outline: Str {
  trail         | ""
  former        | "m-3 0h6"
  doubt         | "m-8 0a8 8 0 1 0 16 0a8 8 0 1 0-16 0"
  cross         | "m-3.5-3.5l7 7m0-7l-7 7"
  limit         | "h4.5l-4.5 7.5l-4.5-7.5z"
  dot           | "h0"
}

pub data Look { shape: Shape, observer: Text, is_dimmed: Bool }
pub data Layer { key look: Look, path: Text }

fn pixels(length: F64) -> Text { "{(length * 10.0).round() / 10.0}" }

// With a spotlight on a comparison star's labels, the points that used none of them are dimmed.
pub fn layers_of(points: [Point], frame: Frame, spotlight: [StarId]) -> List<Layer> {
  var paths = Map<Look, Text>()
  for point in points {
    row = point.row
    is_dimmed = spotlight.any(id => id.chart == row.star()) and not row.uses_any(spotlight)
    x = pixels(frame.x(row.moment))
    for (shape, place) in marks_of(point, frame) {
      look = Look { shape, observer: row.observer(), is_dimmed }
      paths.get_or_insert(look, "").add("M{x} {place} {shape.outline}")
    }
  }

  paths.map((look, path) => Layer { look, path }).sorted_by(it => Int(it.look.shape))
}

// Each of a point's marks, with how far down it goes.
fn marks_of(point: Point, frame: Frame) -> List<(Shape, Text)> {
  y = pixels(frame.y(point.row.reading.magnitude()))
  shape: Shape = if point.is_set_aside() {
    :cross
  } else if point.row.is_limit() {
    :limit
  } else {
    :dot
  }

  var marks: List<(Shape, Text)> = [(shape, y)]
  if not point.doubts.is_empty() { marks.push((:doubt, y)) }
  if point.was is some(was) {
    former_y = pixels(frame.y(was.magnitude()))
    marks.push((:former, former_y))
    marks.push((:trail, "{former_y} V{y}"))
  }

  marks
}
