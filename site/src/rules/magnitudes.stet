// Magnitudes are exact hundredths, so every figure on the page can be checked by hand.
// A larger magnitude is a fainter star.

pub type Magnitude = Decimal(2)

// The bounds are the Sun and the faintest star ever seen, so a label such as 64, for 6.4, is
// refused.
pub type Charted = Magnitude where -27 <= it <= 35, "Enter a magnitude such as 6.45."

// How far the variable looked from a comparison star.
pub type Steps = Int where 0 <= it <= 99

// What a note says about the variable: its magnitude, or only that it was too faint to see.
pub type Reading = measured(Magnitude) | fainter_than(Magnitude)

pub fn Reading.magnitude(self) -> Magnitude {
  claim self == :measured(result) or self == :fainter_than(result)

  match self {
    :measured(magnitude) | :fainter_than(magnitude) => magnitude
  }
}

// A limit is always written with its sign, so that nobody can take it for a measurement.
pub fn Reading.text(self) -> Text {
  match self {
    :measured(magnitude) => "{magnitude}"
    :fainter_than(magnitude) => "<{magnitude}"
  }
}

// Divides to the nearest whole number, and rounds a half up.
pub fn nearest(total: Int, count: Int) -> Int {
  require count > 0
  claim -count < 2 * (result * count - total) <= count

  (2 * total + count).floor_div(2 * count)
}

// The point that's `part` out of `whole` of the way between two others. A half rounds fainter.
pub spec fn part_way(from: Int, to: Int, part: Int, whole: Int) -> Int {
  require whole > 0

  from + (2 * (to - from) * part + whole).floor_div(2 * whole)
}

// The magnitude that is `before` steps from `first` and `after` steps from `second`.
pub fn interpolate(first: Magnitude, before: Steps, after: Steps, second: Magnitude) -> Magnitude {
  require before + after > 0
  spec steps = before + after
  claim result.units == part_way(first.units, second.units, before, steps)
  claim 2 * ((result.units - first.units) * steps - (second.units - first.units) * before).abs()
    <= steps

  // A star that was seen between two others is never put outside them.
  claim min(first.units, second.units) <= result.units <= max(first.units, second.units)

  Magnitude.units(nearest(first.units * after + second.units * before, before + after))
}

pub fn mean(magnitudes: [Magnitude]) -> Magnitude {
  require magnitudes.size > 0
  claim 2 * (result.units * magnitudes.size - magnitudes.sum(each => each.units)).abs()
    <= magnitudes.size

  Magnitude.units(nearest(magnitudes.sum(each => each.units), magnitudes.size))
}

// It needs its point, since 21 may be a slip for 2.1.
pub fn read_magnitude(text: Str) -> Charted? {
  if not text.has('.') { return none }
  Charted.of(try Magnitude.read(text))
}
