// From the time on an observer's clock to Universal Time.
import tzdata
import zone { LocalTime, Zone }
import ./mistakes { mistake }

// In the night when the clocks go back, an hour's times come round twice.
pub type Pass = first | second

// Reads the "+5:30" of "UT+5:30", in minutes.
fn read_offset(text: Str) -> Int? {
  if text.is_empty() { return 0 }
  (hours, minutes) = (text.strip_prefix("+") else (try text.strip_prefix("-"))).cut(':')
  if minutes is some(digits) and digits.size != 2 { return none }
  hour = try hours.parse_digits(10)
  minute = try (minutes else "0").parse_digits(10)
  if hour > 14 or minute >= 60 { return none }
  if text.starts_with("-") { -(hour * 60 + minute) } else { hour * 60 + minute }
}

// Reads UT, UT+1, UTC-3:30 or a place such as Europe/London. It refuses names such as CET and EST,
// since they don't say whether the observer changed to summer time.
pub fn read_clock(name: Str) -> Zone? {
  if name.has('/') { return tzdata.load(name) }
  plain = name.replace(" ", "").upper_ascii()
  offset =
    plain.strip_prefix("UTC") else plain.strip_prefix("GMT") else (try plain.strip_prefix("UT"))
  Zone.from_changes(zone.Offset { seconds: (try read_offset(offset)) * 60, name }, [])
}

pub fn is_gmt(name: Str) -> Bool { name.replace(" ", "").upper_ascii().contains("GMT") }

// The years for which the library's time zones have claims.
pub spec fn is_covered(wall: LocalTime) -> Bool { 0 < wall.date.year < 9999 }

// Whether the clock reads `wall` at that moment.
pub spec fn shows(clock: Zone, moment: Moment, wall: LocalTime) -> Bool {
  moment.micros() + 1_000_000 * clock.offset_at(moment).seconds == wall.date.at(wall.time).micros()
}

// It's the only moment when the clock read that, or else the first or the last, as was written.
pub spec fn is_the_one_meant(clock: Zone, moment: Moment, wall: LocalTime, pass: Pass?) -> Bool {
  shows(clock, moment, wall) and every other: Moment {
    if other != moment and shows(clock, other, wall) {
      if other > moment { pass == :first } else { pass == :second }
    }
  }
}

// A time that could be two moments, or none, is refused and never guessed at. No other time is.
pub fn moment_of(wall: LocalTime, clock: Zone, pass: Pass?) -> Moment {
  claim if succeeds and is_covered(wall) { is_the_one_meant(clock, result, wall, pass) }
  claim if fails and is_covered(wall) {
    every moment: Moment { not is_the_one_meant(clock, moment, wall, pass) }
  }

  match clock.to_moment(wall) {
    :unique(moment) => moment
    :ambiguous(earlier, later) => {
      which = pass else fail mistake(
        "The clocks went back, so this time came twice. Write “first” or “second” after it."
      )
      if which == :first { earlier } else { later }
    }
    :skipped(..) => fail mistake("The clocks went forward that night, and skipped this time.")
  }
}
