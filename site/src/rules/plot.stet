// Where things go on the light curve, in pixels. Brighter is higher, as astronomers draw it.
import time { Date }
import zone
import ./magnitudes { Magnitude }
import ./reduction { Point }

pub const left = 40.0
pub const top = 28.0
const right_margin = 40.0
const bottom_margin = 28.0

const ms_per_day = 86_400_000.0
const unix_epoch = 2_440_587.5

// A Julian date that's only good for drawing.
pub fn day_of(moment: Moment) -> F64 { F64(moment.ms()) / ms_per_day + unix_epoch }

fn moment_on(day: F64) -> Moment? {
  Moment.checked_from_ms(try ((day - unix_epoch) * ms_per_day).round().to_int())
}

fn level_of(magnitude: Magnitude) -> F64 { F64(magnitude.units) / 100.0 }

pub data Span { from: F64, to: F64 }

// The narrowest span is about an hour.
pub fn Span.around(middle: F64, days: F64) -> Span {
  half = max(days, 0.04) / 2.0
  Span { from: middle - half, to: middle + half }
}

pub fn Span.days(self) -> F64 { @to - @from }
pub fn Span.middle(self) -> F64 { (@from + @to) / 2.0 }
pub fn Span.holds(self, point: Point) -> Bool { @from <= day_of(point.row.moment) <= @to }

pub fn span_of(points: [Point]) -> Span {
  moments = points.map(point => point.row.moment)
  first = day_of(moments.min() else return Span.around(unix_epoch, 1.0))
  last = day_of(moments.max() else panic("a list with a least has a greatest"))
  Span.around((first + last) / 2.0, max((last - first) * 1.04, 1.0))
}

pub data Frame { width: F64, height: F64, span: Span, brightest: F64, faintest: F64 }

// Leaves room for each point, and for where it was before a revision.
pub fn frame_for(points: [Point], span: Span, width: F64, height: F64) -> Frame {
  levels =
    points.map(it => it.row.reading.magnitude()) + points.filter_map(it => it.was?.magnitude())
  brightest = ((level_of(levels.min() else 6.0) - 0.2) * 2.0).floor() / 2.0
  faintest = ((level_of(levels.max() else 9.0) + 0.2) * 2.0).ceil() / 2.0
  Frame { width, height, span, brightest, faintest }
}

pub fn Frame.right(self) -> F64 { @width - right_margin }
pub fn Frame.bottom(self) -> F64 { @height - bottom_margin }

fn Frame.x_of_day(self, day: F64) -> F64 {
  left + (day - @span.from) / @span.days() * (@right() - left)
}

pub fn Frame.day_at(self, x: F64) -> F64 {
  @span.from + ((x - left) / (@right() - left)).clamp(0.0, 1.0) * @span.days()
}

pub fn Frame.x(self, moment: Moment) -> F64 { @x_of_day(day_of(moment)) }

fn Frame.y_of_level(self, level: F64) -> F64 {
  top + (level - @brightest) / (@faintest - @brightest) * (@bottom() - top)
}

pub fn Frame.y(self, magnitude: Magnitude) -> F64 { @y_of_level(level_of(magnitude)) }

pub fn Frame.shows(self, magnitude: Magnitude) -> Bool {
  @brightest <= level_of(magnitude) <= @faintest
}

// A finger's width, so that nobody has to hit a dot exactly.
const pointer_reach = 22.0

pub fn Frame.nearest(self, points: [Point], x: F64, y: F64) -> Point? {
  var best: Size? = none, least = pointer_reach
  for at, point in points {
    distance = (@x(point.row.moment) - x).hypot(@y(point.row.reading.magnitude()) - y)
    if distance < least { (best, least) = (at, distance) }
  }

  points[try best]
}

pub data Tick { at: F64, key label: Text }

// The least of 1, 2, 5, 10, 20 and so on, or their tenths, that's at least this large.
fn round_step(least: F64) -> F64 {
  power = 10.0.pow(least.log10().floor())
  power * ([1.0, 2.0, 5.0].first_where(it => it * power >= least) else 10.0)
}

fn multiples(step: F64, from: F64, to: F64) -> List<F64> {
  (first, last) = ((from / step).ceil().to_int() else 1, (to / step).floor().to_int() else 0)
  List.filled_by(max(0, last - first + 1), at => F64(first + at) * step)
}

pub fn Frame.magnitude_ticks(self) -> List<Tick> {
  step = round_step(max((@faintest - @brightest) / 10.0, 0.1))
  multiples(step, @brightest, @faintest).map(level => {
    Tick { at: @y_of_level(level), label: level.to_fixed(if step < 1.0 { 1 } else { 0 }) }
  })
}

const label_width = 84.0

fn Frame.days_per_label(self) -> F64 { @span.days() * label_width / (@right() - left) }

pub fn Frame.julian_ticks(self) -> List<Tick> {
  step = round_step(@days_per_label() * 1.1)
  places = (-step.log10().floor()).to_int_clamped(0, 4)
  multiples(step, @span.from, @span.to)
    .map(day => Tick { at: @x_of_day(day), label: day.to_fixed(places) })
}

fn Frame.tick_at(self, moment: Moment, pattern: Str) -> Tick? {
  if not (@span.from <= day_of(moment) <= @span.to) { return none }
  Tick { at: @x(moment), label: zone.format(pattern, moment) }
}

fn Frame.month_ticks(self) -> List<Tick> {
  least = @days_per_label() / 30.4
  step =
    [1.0, 2.0, 3.0, 6.0, 12.0].first_where(it => it >= least) else (12.0 * round_step(least / 12.0))

  // These only have to be generous, since a month that's outside the span gets no tick.
  (first, last) =
    ((@span.from - unix_epoch) / 30.436875 - 1.0, (@span.to - unix_epoch) / 30.436875 + 1.0)
  multiples(step, 1970.0 * 12.0 + first, 1970.0 * 12.0 + last).filter_map(months => {
    count = try months.round().to_int()
    date = try Date.of(count / 12, count % 12 + 1, 1)
    @tick_at(date.start_of_day(), if step < 12.0 { "%b %Y" } else { "%Y" })
  })
}

// Years, months, days or hours, in Universal Time.
pub fn Frame.calendar_ticks(self) -> List<Tick> {
  least = @days_per_label() * 24.0
  hours = [1.0, 3.0, 6.0, 12.0, 24.0, 48.0, 120.0, 240.0, 480.0].first_where(it => it >= least)
    else return @month_ticks()
  multiples(hours / 24.0, @span.from - unix_epoch, @span.to - unix_epoch).filter_map(days => {
    // A second's grace keeps a float's rounding from showing as 23:59.
    moment = (try moment_on(days + unix_epoch)) + 1s
    @tick_at(moment, if hours < 24.0 { "%-d %b %H:%M" } else { "%-d %b %Y" })
  })
}
